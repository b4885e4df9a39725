import ./helpers { of }

const ann: Holder = :person("Ann")
const bob: Holder = :person("Bob")

test "the whole starts out unrooted" {
  expect Ledger.new().share_of(:unrooted) == of("1")
  expect Ledger.new().share_of(ann) == of("0")
}

test "a move takes from the giver what it gives to the receiver" {
  var ledger = Ledger.new()
  ledger.move(0, :unrooted, ann, of("3/4"))
  ledger.move(1, ann, bob, of("1/3"))
  expect [:unrooted, ann, bob].map(holder => "{ledger.share_of(holder)}") == ["1/4", "5/12", "1/3"]
}
