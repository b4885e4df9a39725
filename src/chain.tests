import ./document { Basis }
import ./helpers { of }
import ./receivers { Named }

fn give(edit chain: Chain, row: Size, givers: Str, fraction: Str, basis: Basis, names: [Str]) {
  receivers = Receivers.of(names.map(name => Named { name, portion: none })) catch _ {
    panic("nobody is named")
  }

  holders = givers.split_text(", ")
    .map(name => if name.is_empty() { Holder.unrooted } else { Holder.person(name) })
  chain.convey(row, holders, holders, Share { fraction: of(fraction), basis }, receivers)
}

fn shares(chain: Chain) -> Text {
  ["Ann", "Bob", "Cy", "Di"].map(name => "{chain.ledger.share_of(:person(name))}").join(" ")
}

// Ann and Bob hold half each.
fn halves() -> Chain {
  var chain = Chain.new(Tract { parcel: "North", right: :surface })
  give(edit chain, 0, "", "1", :whole, ["Ann", "Bob"])
  chain
}

test "half of someone's share isn't half of the whole" {
  (basis, expected) = each((Basis.own_share, "1/4 1/2 1/4 0"), (Basis.whole, "0 1/2 1/2 0"))
  var chain = halves()
  give(edit chain, 1, "Ann", "1/2", basis, ["Cy"])
  expect shares(chain) == expected and chain.flags.is_empty()
}

test "receivers of too large a share divide what the giver really held" {
  var chain = halves()
  give(edit chain, 1, "Ann", "3/4", :whole, ["Cy", "Di"])
  expect shares(chain) == "0 1/2 1/4 1/4"
  expect chain.flags
    == [Flag { row: 1, fault: :more_than_held, stated: of("3/4"), held: of("1/2") }]
}

test "the second buyer of a share gets nothing" {
  (fraction, basis) = each(("1/2", Basis.whole), ("1", Basis.own_share))
  var chain = halves()
  give(edit chain, 1, "Ann", fraction, basis, ["Cy"])
  give(edit chain, 2, "Ann", fraction, basis, ["Di"])
  expect shares(chain) == "0 1/2 1/2 0"
  expect chain.flags.map(flag => (flag.row, flag.fault)) == [(2, :given_twice([1]))]
}

test "a stranger's deed passes nothing" {
  var chain = halves()
  give(edit chain, 1, "Cy", "1/2", each(Basis.all), ["Di"])
  expect shares(chain) == "1/2 1/2 0 0" and chain.flags.map(flag => flag.fault) == [:no_title]
}

test "a giver can be one of the receivers" {
  var chain = halves()
  give(edit chain, 1, "Ann", "1", :own_share, ["Ann", "Cy"])
  expect shares(chain) == "1/4 1/2 1/4 0" and chain.flags.is_empty()
}

// Ann holds a half, and Bob and Cy a quarter each.
fn uneven() -> Chain {
  var chain = halves()
  give(edit chain, 1, "Bob", "1/2", :own_share, ["Cy"])
  chain
}

test "several givers give once, in proportion to what they hold" {
  (basis, expected) = each((Basis.whole, "1/6 1/12 1/4 1/2"), (Basis.own_share, "1/4 1/8 1/4 3/8"))
  var chain = uneven()
  give(edit chain, 2, "Ann, Bob", "1/2", basis, ["Di"])
  expect shares(chain) == expected and chain.flags.is_empty()
}

test "a giver doesn't pass on what they receive from another in the same document" {
  var chain = uneven()
  give(edit chain, 2, each("Ann, Bob", "Bob, Ann"), "1/2", :own_share, ["Bob", "Di"])
  expect shares(chain) == "1/4 5/16 1/4 3/16"
}

test "givers who fall short are flagged once, citing only what went to someone else" {
  (givers, fault, held) = each(
    ("Ann, Bob", Fault.given_twice([1]), "3/4"),
    ("Bob, Cy", Fault.more_than_held, "1/2"),
    ("Di, Ed", Fault.no_title, "0"),
  )
  var chain = uneven()
  give(edit chain, 2, givers, "1", :whole, ["Flo"])
  expect chain.flags == [Flag { row: 2, fault, stated: of("1"), held: of(held) }]
  expect chain.ledger.share_of(:person("Flo")) == of(held)
}
