// Why the portions total one.
part of receivers

spec fn is_filled_in(list: [Receiver], named: [Named], equal_part: Fraction) -> Bool {
  list.size == named.size and every at, receiver in list {
    receiver.name == named[at].name
      and receiver.portion == (named[at].portion else equal_part)
      and receiver.portion.top() > 0
  }
}

proof fn filled_in_total(list: [Receiver], named: [Named], equal_part: Fraction) {
  require is_filled_in(list, named, equal_part)
  claim total_portion(list)
    == stated_total(named).plus(equal_part.value().times(Ratio.of(sharer_count(named), 1)))

  each_part = equal_part.value()
  ratio.zero_and_one(each_part)
  if list.last() is some(last) {
    before = named[..named.size - 1]
    count = sharer_count(before)
    filled_in_total(list[..list.size - 1], before, equal_part)
    (stated, shared_out, added) =
      (stated_total(before), each_part.times(Ratio.of(count, 1)), last.portion.value())
    ratio.by_cross_products(count, 1, 1, 1)
    ratio.multiply_out(each_part, Ratio.of(count, 1), Ratio.one())
    ratio.regroup(stated, shared_out, added)
    ratio.regroup(stated, added, shared_out)
    ratio.regroup(added, shared_out, stated)
  }
}

proof fn parts_make_the_rest(stated: Ratio, count: Int) {
  claim stated.plus(Ratio.one().minus(stated)) == Ratio.one()
  claim if count > 0 {
    Ratio.one().minus(stated).times(Ratio.of(1, count)).times(Ratio.of(count, 1))
      == Ratio.one().minus(stated)
  }

  rest = Ratio.one().minus(stated)
  ratio.regroup(Ratio.one(), stated, stated)
  if count > 0 { ratio.parts_make_the_whole(rest, count) }
}

// The portions of the first `count` receivers total no more than all of them.
pub proof fn total_grows(list: [Receiver], count: Int) {
  require 0 <= count <= list.size
  claim total_portion(list[..count]).is_at_most(total_portion(list))

  if count < list.size {
    before = list[..list.size - 1]
    total_grows(before, count)
    ratio.compare(total_portion(before), list[list.size - 1].portion.value(), Ratio.zero())
    ratio.compare(total_portion(list[..count]), total_portion(before), total_portion(list))
  }
}

pub proof fn portion_is_a_part(holder: Holder, list: [Receiver]) {
  claim Ratio.zero().is_at_most(portion_of(holder, list))
  claim portion_of(holder, list).is_at_most(total_portion(list))

  if list.last() is some(last) {
    before = list[..list.size - 1]
    portion_is_a_part(holder, before)
    ratio.add_in_order(portion_of(holder, before), total_portion(before), last.portion.value())
  }
}

pub proof fn no_portion_unless_named(holder: Holder, list: [Receiver]) {
  claim portion_of(holder, list) == Ratio.zero()
    or any receiver in list { holder == :person(receiver.name) }
}
