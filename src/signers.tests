// Deeds with several signers, from the rows as they're typed to the shares, flags and claims.
import random
import ./casebook { Casebook }
import ./claimants
import ./entry { Entry, Problem }
import ./helpers { death, deed, of_whole, root }
import ./ledger { Holder }
import ./model { Events, Model, Person, Warning }
import ./wording

// The shares and claims are those in one chain, and the flags are those in any.
data Outcome { shares: Text, claims: Text = "", flags: List<Text> = [] }

fn outcome(entries: [Entry], chain_index: Size = 0) -> Outcome {
  casebook = Casebook.of(entries) catch e { panic("{e.problem.message}") }
  title = casebook.title
  chain = title.chains[chain_index]
  shares = title.holdings(chain).map(held => "{wording.holding_name(held)} {held.share}")
  claims = claimants.claims_on(title, chain)
    .map(claimed => "{wording.holder_name(claimed.holder)} #{claimed.row + 1}")
  Outcome {
    shares: shares.join(", "),
    claims: claims.sorted().join(", "),
    flags: casebook.findings.map(finding => "#{finding.row + 1} {finding.text}"),
  }
}

test "four heirs give the whole together" {
  entries = [root("Ann, Bob, Cy, Dee"), of_whole(deed("Ann, Bob, Cy, Dee", "Eve"))]
  expect outcome(entries, each(0, 1)) == Outcome { shares: "Eve 1" }
}

test "a deed of the whole that an heir never signed is flagged once" {
  (start, sale) = (root("Ann, Bob, Cy, Dee"), deed("Ann, Bob, Cy", "Eve"))
  expect outcome([start, sale]) == Outcome { shares: "Dee 1/4, Eve 3/4" }
  expect outcome([start, of_whole(sale)]) == Outcome {
    shares: "Dee 1/4, Eve 3/4",
    claims: "Eve #2",
    flags: [
      "#2 More than held: this deed gives the whole, but its signers held only 3/4. Only that passes.",
    ],
  }
}

test "half of the whole is given once, and half of their share is half of the pool" {
  start = root("Ann 1/2, Bob 1/4, Cy")
  lease = deed("Ann, Bob", "Oil Co", rights: :minerals, share: "1/2")
  (sale, shares) = each(
    (of_whole(lease), "Ann 1/6, Bob 1/12, Cy 1/4, Oil Co 1/2"),
    (lease, "Ann 1/4, Bob 1/8, Cy 1/4, Oil Co 3/8"),
  )
  expect outcome([start, sale], 1) == Outcome { shares }
  expect outcome([start, sale], 0) == Outcome { shares: "Ann 1/2, Bob 1/4, Cy 1/4" }
}

test "a signer may be a receiver, and the same signers in another order make a repeat" {
  sale = deed(each("Ann, Bob", "Bob, Ann"), "Bob, Eve", share: "1/2")
  entries = [root("Ann 1/2, Bob 1/4, Cy"), sale]
  expect outcome(entries) == Outcome { shares: "Ann 1/4, Bob 5/16, Cy 1/4, Eve 3/16" }

  saved = Casebook.of(entries)
  expect saved.with_entry(Entry { ..sale, giver: "bob, Ann" }, none) fails Problem { message, .. }
    and message.contains("a repeat of #2")
  expect saved.with_entry(Entry { ..sale, giver: "Ann, Bob (spouse)" }, none) fails Problem { .. }
  for giver in ["Ann", "Bob", "Ann, Cy", "Ann, Bob, Cy"] {
    expect saved.with_entry(Entry { ..sale, giver }, none).row == 2
  }
}

test "a signer who had died gives nothing, and the others' shares pass" {
  (start, sale) = (root("Ann, Bob, Cy"), deed("Ann, Bob, Cy", "Eve", "1950"))
  expect outcome([start, death("Cy", "1960"), sale]) == Outcome { shares: "Eve 1" }
  expect outcome([start, death("Cy", "1920"), sale]) == Outcome {
    shares: "Estate of Cy 1/3, Eve 2/3",
    claims: "Eve #3",
    flags: [
      "#2 Never passed on: Cy has died, and no document passes on 1/3 of the whole.",
      "#3 Break in the chain: Cy had died, according to #2. Cy gives nothing.",
    ],
  }
}

test "a deed whose signers had all died has a flag for each, one for its pool, and one claim" {
  found = outcome([
    root("Ann, Bob"),
    death("Ann"),
    death("Bob"),
    deed(each("Ann, Bob", "Bob, Ann"), "Eve"),
  ])
  expect found.claims == "Eve #4"
    and found.flags[2..] == [
      "#4 Break in the chain: this deed gives all their share, but its living signers held nothing. Nothing passes.",
      "#4 Break in the chain: Ann had died, according to #2. Ann gives nothing.",
      "#4 Break in the chain: Bob had died, according to #3. Bob gives nothing.",
    ]
}

test "a short pool is sold twice only if some of it went to someone who didn't sign" {
  (buyer, reason) = each(
    ("Max", "Sold twice: this deed gives the whole, but its signers held only 1/2 after #2."),
    ("Bob", "More than held: this deed gives the whole, but its signers held only 2/3."),
  )
  earlier = deed("Ann", buyer, share: "1/2")
  expect outcome([root("Ann, Bob, Cy"), earlier, of_whole(deed("Ann, Bob", "Eve"))]).flags
    == ["#3 {reason} Only that passes."]
}

test "the pool's flag doesn't cite an earlier sale to a signer who has since died" {
  earlier = deed("Ann", "Bob", share: "1/2")
  entries = [root("Ann"), earlier, death("Bob"), of_whole(deed("Ann, Bob", "Eve"))]
  expect outcome(entries).flags.has(
    "#4 More than held: this deed gives the whole, but its living signers held only 1/2. "
      + "Only that passes."
  )
}

test "each signer's claim follows the deed, and leaves them if it gives all" {
  (start, stray) = (root("Ann, Bob, Cy"), deed("Zed", "Ann"))
  sale = deed(each("Ann, Bob, Cy", "Cy, Bob, Ann"), "Eve")
  expect outcome([start, stray, sale]) == Outcome {
    shares: "Eve 1",
    claims: "Eve #2",
    flags: ["#2 Break in the chain: no earlier document gives Zed a share. Nothing passes."],
  }

  expect outcome([start, stray, Entry { ..sale, share: "1/2" }]).claims == "Ann #2, Eve #2"
  expect outcome([start, stray, Entry { ..sale, receivers: "Bob" }]).claims == "Bob #2"
  expect outcome([start, stray, death("Ann"), sale]).claims == "Ann #2, Eve #4"
}

fn three_parcels() -> List<Entry> {
  [root("Ann", parcels: "North"), root("Bob", parcels: "South"), root("Cy", parcels: "East")]
}

test "the owners of different parcels sign one deed" {
  sale = deed("Ann, Bob", "Eve", parcels: "all")
  (last, is_flagged) = each(
    (of_whole(Entry { ..sale, parcels: "North, South" }), false),
    (sale, false),
    (of_whole(sale), true),
  )
  flag = "#4 Break in the chain: this deed gives the whole, but its signers held nothing. Nothing passes."
  (entries, index) = (three_parcels() + [last], each(0..6))
  expect outcome(entries, index) == Outcome {
    shares: if index < 4 { "Eve 1" } else { "Cy 1" },
    claims: if index >= 4 and is_flagged { "Eve #4" } else { "" },
    flags: if is_flagged { [flag] } else { [] },
  }
}

test "in a deed of their share of all parcels, a dead signer is flagged just where the estate holds" {
  entries = three_parcels() + [death("Bob"), deed("Ann, Bob", "Eve", parcels: "all")]
  expect [0, 2, 4].map(index => outcome(entries, index).claims) == ["", "Eve #5", ""]
}

test "a signer who holds nothing is flagged, unless they're a spouse or the pool is the whole" {
  start = root("Ann, Bob, Cy")
  for giver in ["Ann, Tom (spouse), Bob", "Ann, Bob (Spouse)"] {
    expect outcome([start, deed(giver, "Eve")]) == Outcome { shares: "Cy 1/3, Eve 2/3" }
  }

  expect outcome([start, deed("Ann, Tom, Bob, Cy", "Eve")]) == Outcome { shares: "Eve 1" }
  expect outcome([start, deed("Ann, Tom, Bob", "Eve")]) == Outcome {
    shares: "Cy 1/3, Eve 2/3",
    claims: "Eve #2",
    flags: ["#2 Break in the chain: no earlier document gives Tom a share. Tom gives nothing."],
  }
}

test "a signer who had already sold is flagged, unless the buyer signs and the pool is the whole" {
  (start, sale) = (root("Ann, Bob, Cy"), deed("Ann, Bob, Cy", "Eve"))
  expect outcome([start, deed("Ann", "Bob"), sale]) == Outcome { shares: "Eve 1" }
  expect outcome([start, deed("Ann", "Max"), sale]) == Outcome {
    shares: "Max 1/3, Eve 2/3",
    claims: "Eve #3",
    flags: ["#3 Sold twice: Ann had nothing left after #2. Ann gives nothing."],
  }
}

test "the mark doesn't excuse a spouse who had died" {
  found = outcome([root("Ann, Tom"), death("Tom"), deed("Ann, Tom (spouse)", "Eve")])
  expect found.flags.last()
    == "#3 Break in the chain: Tom had died, according to #2. Tom gives nothing."
}

test "a name that may be a misspelling is flagged in each parcel where the pool isn't the whole" {
  entries = three_parcels() + [deed("Ann, Bob, Sy", "Eve", parcels: "all")]
  expect [0, 2, 4].map(index => outcome(entries, index).claims) == ["", "", "Eve #4"]
}

test "a saved name that ends like the mark is still a lone giver's name" {
  expect outcome([root("Mary (spouse)"), deed("Mary (spouse)", "Amos")])
    == Outcome { shares: "Amos 1" }
}

fn position(holder: Holder) -> Int {
  :person(name) = holder else return model.unrooted
  Int(Person.from_name(name) else panic("{name} isn't in the model"))
}

test "the shares, and whom each flag names and what it cites, agree with the model" (
  events: Events,
) {
  for history in [model.with_roots(events), model.mostly_deeds(events)] {
    var expected = Model.new()
    for row, event in history { expected.apply(row, event) }

    for tract, chain in helpers.examined(history.map(event => model.typed(event))).chains {
      flags = chain.flags.map(flag => Warning {
        row: flag.row,
        tract,
        signer: flag.signer.map(signer => position(signer)),
        cites: if flag.fault is :given_twice(rows) { rows.map(row => Int(row)) } else { [] },
      })

      expect flags.sorted_by(flag => (flag.row, flag.signer else -1))
        == expected.flags
          .filter(flag => flag.tract == tract)
          .sorted_by(flag => (flag.row, flag.signer else -1))
      for holder, share in chain.ledger.shares {
        expect share == helpers.of(expected.share(tract, [position(holder)]))
      }
    }
  }
}

test "the order of the signers changes no share, flag or claim" (events: Events, seed: u64) {
  var rng = random.new(seed)
  entries = model.mostly_deeds(events).map(event => model.typed(event))
  shuffled = entries.map(typed => {
    var names = typed.giver.split_text(", ").list()
    rng.shuffle(edit names)
    Entry { ..typed, giver: names.join(", ") }
  })

  for index in 0..4 { expect outcome(shuffled, index) == outcome(entries, index) }
}
