import ./casebook { Casebook }
import ./entry { Entry }
import ./helpers { death, deed, of_whole, root }
import ./model { Events }
import ./report

// What the last row's page says of the surface.
fn said(entries: [Entry]) -> List<Text> {
  casebook = Casebook.of(entries) catch e { panic("{e.problem.message}") }
  report.of_row(casebook, entries.size - 1, none, is_brief: false).filter_map(line => {
    line.text.strip_prefix("North surface").map(rest => Text(rest))
  })
}

test "what a signer is said to give counts the part that comes back to them" {
  sale = deed("Ann, Tom (spouse), Bob", "Bob, Eve", share: "1/2")
  expect said([root("Ann 1/2, Bob 1/4, Cy"), sale])
    == [": Ann gives 1/4, Tom gives nothing, Bob gives 1/8; Bob gets 3/16, Eve gets 3/16"]
}

test "a short deed lacked everyone who held the rest just before it, even a dead signer's estate" {
  start = root("Ann, Bob, Cy, Dee", share: "4/5")
  expect said([start, death("Cy"), of_whole(deed("Ann, Bob, Cy", "Dee"))]) == [
    ": Ann gives 1/5, Bob gives 1/5, Cy gives nothing; Dee gets 2/5",
    ", signatures lacking: no root of title accounted for 1/5, unresolved; "
      + "Estate of Cy held 1/5, unresolved; Dee held 1/5 and didn't sign",
  ]
}

test "signatures are lacking just where a deed of several signers is flagged for its pool" {
  start = root("Ann, Bob")
  expect said([start, deed("Cy, Dee", "Eve")])
    == [", signatures lacking: Ann held 1/2 and didn't sign; Bob held 1/2 and didn't sign"]
  expect said([start, deed("Ann, Cy", "Eve")])
    == [": Ann gives 1/2, Cy gives nothing; Eve gets 1/2"]
  expect said([start, deed("Ann, Bob", "Eve", share: "5/4")])
    == [": Ann gives 1/2, Bob gives 1/2; Eve gets 1"]
  expect said([start, of_whole(deed("Ann", "Eve"))]) == []
}

test "a lone giver's figures are what each receiver gets and what the giver keeps" {
  (last, expected) = each(
    (deed("Ann", "Bob, Cy", share: "1/2"), "Bob gets 1/8, Cy gets 1/8, and Ann keeps 1/4"),
    (of_whole(deed("Ann", "Bob")), "Bob gets 1/2, and Ann keeps 0"),
    (root("Bob", share: "1/4"), "Bob gets 1/4"),
  )
  title = helpers.examined([root("Ann", share: "1/2"), last])
  expect lines(title, 1).map(line => line.text)
    == ["North surface: {expected}", "North minerals: {expected}"]
}

test "no signer gives more than they held, and the receivers get just what's given" (
  events: Events,
) {
  title = helpers.examined(model.mostly_deeds(events).map(event => model.typed(event)))
  for row, document in title.documents {
    grant = document.grant else continue
    able = title.able_givers(row)
    for chain in title.chains.filter(chain => grant.covers(chain.tract)) {
      given = gifts(chain, row, able, grant.share)
      for holder, _ in chain.ledger.shares {
        history = chain.ledger.history(holder)
        gift = if able.find(holder) is some(at) { given[at] } else { Fraction.zero() }
        portion = grant.receivers.list.first_where(one => holder == :person(one.name))?.portion
        gain = fraction.total(given).times(portion else Fraction.zero())
        expect history.after(row - 1).minus(gift)?.plus(gain) == history.after(row)
      }
    }
  }
}
