import ./entry { Entry }
import ./helpers { death, deed, examined, root, will }
import ./model { Events }

fn rows_behind(name: Str, entries: [Entry]) -> List<Size> {
  moves_behind(examined(entries).chains[0], :person(name), entries.size - 1).map(move => move.row)
}

test "a trace follows every branch that led to a share, and no other" {
  entries = [root("Ann, Bob"), will("Ann", "Cy, Di"), deed("Di", "Ed"), deed("Bob", "Cy")]
  expect rows_behind("Ed", entries) == [0, 1, 2]
  expect rows_behind("Cy", entries) == [0, 0, 1, 3]
  expect rows_behind("Ann", entries) == []
}

test "a share that was sold off isn't the source of one that came later" {
  expect rows_behind("Ann", [root("Ann, Bob"), deed("Ann", "Cy"), deed("Bob", "Ann")]) == [0, 2]
}

test "a share can come back to its first holder" {
  expect rows_behind("Ann", [root("Ann"), deed("Ann", "Bob"), deed("Bob", "Ann")]) == [0, 1, 2]
}

test "a trace names each document, and what the holder gave away" {
  title = examined([root("Ann"), Entry { ..deed("Ann", "Bob"), share: "1/4", reference: "Book 9" }])
  expect lines(title, title.chains[0], :person("Ann"), 1).map(line => line.text) == [
    "After #2, Ann holds 3/4 of the whole.",
    "",
    "#1 Root of title, 1900, Book 1",
    "The State → Ann: the whole",
    "#2 Deed, 1900, Book 9",
    "Ann → Bob: 1/4 of the whole, leaving 3/4",
  ]
}

test "a trace stops at its row, and says when a share is unresolved" {
  title = examined([Entry { ..root("Ann"), share: "2/3" }, deed("Ann", "Bob"), death("Bob")])
  (holder, row, opening, count) = each(
    (Holder.person("Ann"), 0, "After #1, Ann holds 2/3 of the whole.", 1),
    (Holder.person("Bob"), 0, "After #1, Bob holds nothing.", 0),
    (
      Holder.person("Bob"),
      2,
      "After #3, 2/3 of the whole is unresolved in the estate of Bob, who had died according to #3.",
      2,
    ),
    (Holder.unrooted, 2, "After #3, no root of title accounts for 1/3 of the whole.", 1),
  )
  expect lines(title, title.chains[0], holder, row)[0].text == opening
  expect moves_behind(title.chains[0], holder, row).size == count
}

fn steps(name: Str, entries: [Entry]) -> List<Text> {
  title = examined(entries)
  lines(title, title.chains[0], :person(name), entries.size - 1)[2..].map(line => line.text)
}

test "a trace shows what came from each signer, and follows each back to the root" {
  heirs = ["Ann", "Bob", "Cy", "Dee"]
  sale = Entry { ..deed(heirs.join(", "), "Eve"), basis: :whole }
  expect steps("Eve", [root(heirs.join(", ")), sale]) == [
    "#1 Root of title, 1900, Book 1",
    "The State → Ann: 1/4 of the whole",
    "The State → Bob: 1/4 of the whole",
    "The State → Cy: 1/4 of the whole",
    "The State → Dee: 1/4 of the whole",
    "#2 Deed, 1900, Book 1",
    "Ann → Eve: 1/4 of the whole",
    "Bob → Eve: 1/4 of the whole",
    "Cy → Eve: 1/4 of the whole",
    "Dee → Eve: 1/4 of the whole, making 1",
  ]
}

test "what one signer gives another isn't a source of what that one gives" {
  entries = [root("Ann, Bob"), deed(each("Ann, Bob", "Bob, Ann"), "Bob, Eve")]
  expect moves_behind(examined(entries).chains[0], :person("Eve"), 1)
      .map(move => holder_name(move.receiver))
    == ["Ann", "Bob", "Eve", "Eve"]
}

test "a trace gives a signer's flag in its own words, since the deed didn't fall short" {
  expect steps("Eve", [root("Ann, Bob"), deed("Ann, Tom", "Eve")])[3..] == [
    "Ann → Eve: 1/2 of the whole",
    "! Break in the chain: no earlier document gives Tom a share. Tom gives nothing.",
  ]
}

test "a trace shows all that its holder gave by a deed, and what the whole deed left them" {
  (first, second) = each(("Bob", "Cy"), ("Cy", "Bob"))
  expect steps("Ann", [root("Ann"), deed("Ann", "{first}, {second}"), deed("Bob", "Ann")])[2..] == [
    "#2 Deed, 1900, Book 1",
    "Ann → {first}: 1/2 of the whole",
    "Ann → {second}: 1/2 of the whole, leaving 0",
    "#3 Deed, 1900, Book 1",
    "Bob → Ann: 1/2 of the whole",
  ]
}

test "a trace gives a signer's share after the whole of a joint deed" {
  joint = deed(each("Bob, Ann", "Ann, Bob"), "Ann, Cy")
  expect steps("Eve", [root("Ann, Bob"), joint, deed("Ann", "Eve")])[3..] == [
    "#2 Deed, 1900, Book 1",
    "Bob → Ann: 1/4 of the whole, making 1/2",
    "#3 Deed, 1900, Book 1",
    "Ann → Eve: 1/2 of the whole",
  ]
}

// Nobody can be paid from nothing, so the moves of a trace have to be enough to produce the share.
test "replaying a trace by itself yields at least the whole share" (events: Events) {
  title = examined(model.with_roots(events).map(event => model.typed(event)))
  for chain in title.chains {
    for holding in title.holdings(chain) {
      var replay = ledger.Ledger.new()
      for move in moves_behind(chain, holding.holder, title.documents.size - 1) {
        expect not move.amount.exceeds(replay.share_of(move.giver))
        expect title.documents[move.row].people().has(holder_name(move.receiver))
        replay.move(move.row, move.giver, move.receiver, move.amount)
      }

      expect not holding.share.exceeds(replay.share_of(holding.holder))
    }
  }
}

// A line of a trace, as its reader takes it. `share` is what it says that someone was left with.
data Said { row: Size, giver: Text, receiver: Text, amount: Text, share: (Text, Text)? }

fn read_trace(title: Title, chain: Chain, holder: Holder, last_row: Size) -> List<Said> {
  var said = List<Said>(), row: Size = 0
  for line in lines(title, chain, holder, last_row) {
    if line.tone is :heading {
      row = (line.text[1..].cut(' ').0.to_int() else panic("no row")) - 1
    }

    (from, some(rest)) = line.text.cut_text(" → ") else continue
    (receiver, some(figures)) = rest.cut_text(": ") else panic("{line.text} has no amount")
    giver = if title.documents[row].kind is :root { holder_name(:unrooted) } else { Text(from) }
    (amount, outcome) = figures.cut_text(", ")
    share: (Text, Text)? = match outcome?.cut(' ') {
      none => none
      some(("leaving", some(left))) => (giver, left)
      some(("making", some(made))) => (receiver, made)
      else => panic("{line.text} has an unknown ending")
    }

    said.push(Said { row, giver, receiver, amount, share })
  }

  said
}

fn table_share(title: Title, chain: Chain, name: Str, row: Size) -> Text {
  held = title.holdings_after(row, chain).first_where(one => holder_name(one.holder) == name)
  if held is some(holding) { "{holding.share}" } else { "0" }
}

test "a trace's shares are the table's, and it shows all or none of what its holder gave" (
  events: Events,
) {
  title = examined(model.with_roots(events).map(event => model.typed(event)))
  for chain in title.chains {
    for last_row in 0..title.documents.size {
      for holding in title.holdings_after(last_row, chain) {
        name = holder_name(holding.holder)
        for said in read_trace(title, chain, holding.holder, last_row).chunks_by(one => one.row) {
          row = said[0].row
          shares = said.filter_map(one => one.share)
          for (whose, share) in shares { expect share == table_share(title, chain, whose, row) }

          // Where it gives no share, the reader takes the amount for all that the receiver holds.
          for one in said.filter(one => one.giver != name) {
            held = helpers.of(table_share(title, chain, one.receiver, row))
            expect shares.any(share => share.0 == one.receiver) or one.amount == of_the_whole(held)
          }

          shown = said.filter(one => one.giver == name).map(one => (one.receiver, one.amount))
          if shown.is_empty() { continue }
          expect shares.any(share => share.0 == name)
          expect shown
            == chain.ledger.moves
              .filter(move => move.row == row and move.giver == holding.holder)
              .map(move => (holder_name(move.receiver), of_the_whole(move.amount)))
        }
      }
    }
  }
}

fn backward(list: Str) -> Text { list.split_text(", ").list().reversed().join(", ") }

fn figures(title: Title, chain: Size, holder: Holder) -> Set<Text> {
  var found = Set<Text>()
  for one in read_trace(title, title.chains[chain], holder, title.documents.size - 1) {
    _ = found.add("{one.row}: {one.giver} gives {one.receiver} {one.amount}")
    if one.share is some((whose, share)) { _ = found.add("{one.row}: {whose} holds {share}") }
  }

  found
}

test "the order of signers and of receivers changes no figure in a trace" (events: Events) {
  entries = model.with_roots(events).map(event => model.typed(event))
  title = examined(entries)
  for other in [
    examined(entries.map(typed => Entry { ..typed, giver: backward(typed.giver) })),
    examined(entries.map(typed => Entry { ..typed, receivers: backward(typed.receivers) })),
  ] {
    for at, chain in title.chains {
      for holding in title.holdings(chain) {
        expect figures(other, at, holding.holder) == figures(title, at, holding.holder)
      }
    }
  }
}
