// Why paying the receivers one at a time gives each their portion, and never runs short.
part of chain

// What someone who `had` a share holds once the receivers in `paid` have their portions.
spec fn part_way(
  holder: Holder,
  had: Ratio,
  giver: Holder,
  amount: Ratio,
  paid: [receivers.Receiver],
) -> Ratio {
  with_gain = had.plus(amount.times(portion_of(holder, paid)))
  if holder == giver { with_gain.minus(amount.times(total_portion(paid))) } else { with_gain }
}

spec fn is_part_way(
  start: Ledger,
  now: Ledger,
  giver: Holder,
  amount: Ratio,
  paid: [receivers.Receiver],
) -> Bool {
  every holder: Holder {
    now.held_by(holder) == part_way(holder, start.held_by(holder), giver, amount, paid)
  }
}

proof fn before_any_receiver(start: Ledger, giver: Holder, amount: Ratio, all: Receivers) {
  claim is_part_way(start, start, giver, amount, all.list[..0])

  ratio.zero_and_one(amount)
  prove every holder: Holder {
    start.held_by(holder) == part_way(holder, start.held_by(holder), giver, amount, all.list[..0])
  } by {
    ratio.zero_and_one(start.held_by(holder))
  }
}

proof fn enough_is_left(held: Ratio, giver: Holder, amount: Ratio, all: Receivers, at: Int) {
  require 0 <= at < all.list.size, Ratio.zero().is_at_most(amount), amount.is_at_most(held)
  claim amount.times(all.list[at].portion.value())
    .is_at_most(part_way(giver, held, giver, amount, all.list[..at]))

  (paid, next, kept) =
    (total_portion(all.list[..at]), all.list[at].portion.value(), portion_of(giver, all.list[..at]))
  receivers.total_grows(all.list, at + 1)
  receivers.portion_is_a_part(giver, all.list[..at])

  // This is where it matters that the portions total one.
  prove paid.plus(next).is_at_most(Ratio.one())
  ratio.zero_and_one(amount)
  ratio.multiply_out(amount, paid, next)
  ratio.multiply_out(amount, paid.plus(next), Ratio.one())
  ratio.multiply_out(amount, Ratio.zero(), kept)
  ratio.add_in_order(amount, held, amount.times(kept))
  ratio.compare(amount.times(paid.plus(next)), amount, held.plus(amount.times(kept)))
  ratio.compare(amount.times(paid), amount.times(next), held.plus(amount.times(kept)))
}

// `had` and `now` are what someone holds before and after `giver` pays `amount` to `receiver`.
spec fn is_paid(
  holder: Holder,
  had: Ratio,
  now: Ratio,
  giver: Holder,
  receiver: Holder,
  amount: Ratio,
) -> Bool {
  if giver == receiver or amount == Ratio.zero() { return now == had }
  now
    == if holder == giver {
      had.minus(amount)
    } else if holder == receiver {
      had.plus(amount)
    } else {
      had
    }
}

proof fn one_more_for(
  holder: Holder,
  had: Ratio,
  now: Ratio,
  giver: Holder,
  amount: Ratio,
  paid: [receivers.Receiver],
) {
  require paid.size > 0
  require is_paid(
    holder,
    part_way(holder, had, giver, amount, paid[..paid.size - 1]),
    now,
    giver,
    :person(paid[paid.size - 1].name),
    amount.times(paid[paid.size - 1].portion.value()),
  )
  claim now == part_way(holder, had, giver, amount, paid)

  (before, next) = (paid[..paid.size - 1], paid[paid.size - 1].portion.value())
  (gain, loss, payment) = (
    amount.times(portion_of(holder, before)),
    amount.times(total_portion(before)),
    amount.times(next),
  )
  ratio.multiply_out(amount, portion_of(holder, before), next)
  ratio.multiply_out(amount, total_portion(before), next)
  ratio.regroup(had, gain, payment)
  ratio.regroup(had.plus(gain), loss, payment)
  ratio.zero_and_one(gain)
}

proof fn one_more_receiver(
  start: Ledger,
  before: Ledger,
  now: Ledger,
  giver: Holder,
  amount: Ratio,
  paid: [receivers.Receiver],
) {
  require paid.size > 0, is_part_way(start, before, giver, amount, paid[..paid.size - 1])
  require every holder: Holder {
    is_paid(
      holder,
      before.held_by(holder),
      now.held_by(holder),
      giver,
      :person(paid[paid.size - 1].name),
      amount.times(paid[paid.size - 1].portion.value()),
    )
  }

  claim is_part_way(start, now, giver, amount, paid)

  prove every holder: Holder {
    now.held_by(holder) == part_way(holder, start.held_by(holder), giver, amount, paid)
  } by {
    one_more_for(holder, start.held_by(holder), now.held_by(holder), giver, amount, paid)
  }
}
