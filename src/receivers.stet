// Who receives what a document passes, and in what portions.
import ./fraction { Fraction }
import ./ledger { Holder }
import ./ratio { Ratio }

part proofs/receivers

// `portion` is this receiver's part of whatever the document passes.
pub data Receiver { name: Text, portion: Fraction }

pub type Receivers { pub readonly list: List<Receiver> }
  // The portions total exactly one, and each is something.
  claim total_portion(@list) == Ratio.one()
  claim every receiver in @list { receiver.portion.top() > 0 }

pub Receivers is Equal

pub spec fn total_portion(list: [Receiver]) -> Ratio {
  last = list.last() else return Ratio.zero()
  total_portion(list[..list.size - 1]).plus(last.portion.value())
}

// The part that goes to `holder`, which is zero for anyone who isn't named.
pub spec fn portion_of(holder: Holder, list: [Receiver]) -> Ratio {
  last = list.last() else return Ratio.zero()
  before = portion_of(holder, list[..list.size - 1])
  if holder == :person(last.name) { before.plus(last.portion.value()) } else { before }
}

pub spec fn Receivers.has(self, holder: Holder) -> Bool {
  any receiver in @list { holder == :person(receiver.name) }
}

// A receiver as a document names them, which may be without a portion.
pub data Named { name: Text, portion: Fraction? }

pub type BadPortions = wrong_total(Fraction) | nothing_for(Text)

spec fn stated_total(named: [Named]) -> Ratio {
  last = named.last() else return Ratio.zero()
  before = stated_total(named[..named.size - 1])
  if last.portion is some(portion) { before.plus(portion.value()) } else { before }
}

spec fn sharer_count(named: [Named]) -> Int { named.count(one => one.portion is none) }

// Those with no portion divide the rest equally.
pub fn Receivers.of(named: [Named]) -> Receivers {
  claim if succeeds {
    result.list.size == named.size and every at, receiver in result.list {
      receiver.name == named[at].name
        and receiver.portion.value()
          == if named[at].portion is some(portion) {
            portion.value()
          } else {
            Ratio.one().minus(stated_total(named)).times(Ratio.of(1, sharer_count(named)))
          }
    }
  }

  var stated = Fraction.zero()
  for at, one in named {
    invariant stated.value() == stated_total(named[..at])

    if one.portion is some(portion) { stated = stated.plus(portion) }
  }

  sharers = named.count(one => one.portion is none)
  rest = Fraction.one().minus(stated) else fail BadPortions.wrong_total(stated)
  if sharers == 0 and not rest.is_zero() { fail BadPortions.wrong_total(stated) }

  proof ratio.zero_and_one(rest.value())
  equal_part = if sharers == 0 { rest } else { rest.times(Fraction.one_over(sharers)) }
  var list = List<Receiver>()
  for one in named {
    portion = one.portion else equal_part
    if portion.is_zero() { fail BadPortions.nothing_for(one.name) }
    list.push(Receiver { name: one.name, portion })
  }

  proof filled_in_total(list, named, equal_part)
  proof parts_make_the_rest(stated.value(), sharers)
  Receivers { list }
}

pub fn Receivers.names(self) -> List<Text> { @list.map(receiver => receiver.name) }

pub fn Receivers.rename(edit self, at: Size, take name: Text) {
  require at < @list.size
  claim @list == (old @list).with_item_at(at, Receiver { name, portion: (old @list)[at].portion })

  @list[at].name = name
}
