// Why paying from one giver to one receiver at a time gives each their portion, and never runs
// short.
part of chain

// What someone who `had` a share holds once the receivers in `paid` have their portions.
spec fn part_way(
  holder: Holder,
  had: Ratio,
  giver: Holder,
  amount: Ratio,
  paid: [receivers.Receiver],
) -> Ratio {
  with_gain = had.plus(amount.times(portion_of(holder, paid)))
  if holder == giver { with_gain.minus(amount.times(total_portion(paid))) } else { with_gain }
}

spec fn is_part_way(
  start: Ledger,
  now: Ledger,
  giver: Holder,
  amount: Ratio,
  paid: [receivers.Receiver],
) -> Bool {
  every holder: Holder {
    now.held_by(holder) == part_way(holder, start.held_by(holder), giver, amount, paid)
  }
}

proof fn before_any_receiver(start: Ledger, giver: Holder, amount: Ratio, all: Receivers) {
  claim is_part_way(start, start, giver, amount, all.list[..0])

  ratio.zero_and_one(amount)
  prove every holder: Holder {
    start.held_by(holder) == part_way(holder, start.held_by(holder), giver, amount, all.list[..0])
  } by {
    ratio.zero_and_one(start.held_by(holder))
  }
}

proof fn enough_is_left(held: Ratio, giver: Holder, amount: Ratio, all: Receivers, at: Int) {
  require 0 <= at < all.list.size, Ratio.zero().is_at_most(amount), amount.is_at_most(held)
  claim amount.times(all.list[at].portion.value())
    .is_at_most(part_way(giver, held, giver, amount, all.list[..at]))

  (paid, next, kept) =
    (total_portion(all.list[..at]), all.list[at].portion.value(), portion_of(giver, all.list[..at]))
  receivers.total_grows(all.list, at + 1)
  receivers.portion_is_a_part(giver, all.list[..at])

  // This is where it matters that the portions total one.
  prove paid.plus(next).is_at_most(Ratio.one())
  ratio.zero_and_one(amount)
  ratio.multiply_out(amount, paid, next)
  ratio.multiply_out(amount, paid.plus(next), Ratio.one())
  ratio.multiply_out(amount, Ratio.zero(), kept)
  ratio.add_in_order(amount, held, amount.times(kept))
  ratio.compare(amount.times(paid.plus(next)), amount, held.plus(amount.times(kept)))
  ratio.compare(amount.times(paid), amount.times(next), held.plus(amount.times(kept)))
}

// `had` and `now` are what someone holds before and after `giver` pays `amount` to `receiver`.
spec fn is_paid(
  holder: Holder,
  had: Ratio,
  now: Ratio,
  giver: Holder,
  receiver: Holder,
  amount: Ratio,
) -> Bool {
  if giver == receiver or amount == Ratio.zero() { return now == had }
  now
    == if holder == giver {
      had.minus(amount)
    } else if holder == receiver {
      had.plus(amount)
    } else {
      had
    }
}

proof fn one_more_for(
  holder: Holder,
  had: Ratio,
  now: Ratio,
  giver: Holder,
  amount: Ratio,
  paid: [receivers.Receiver],
) {
  require paid.size > 0
  require is_paid(
    holder,
    part_way(holder, had, giver, amount, paid[..paid.size - 1]),
    now,
    giver,
    :person(paid[paid.size - 1].name),
    amount.times(paid[paid.size - 1].portion.value()),
  )
  claim now == part_way(holder, had, giver, amount, paid)

  (before, next) = (paid[..paid.size - 1], paid[paid.size - 1].portion.value())
  (gain, loss, payment) = (
    amount.times(portion_of(holder, before)),
    amount.times(total_portion(before)),
    amount.times(next),
  )
  ratio.multiply_out(amount, portion_of(holder, before), next)
  ratio.multiply_out(amount, total_portion(before), next)
  ratio.regroup(had, gain, payment)
  ratio.regroup(had.plus(gain), loss, payment)
  ratio.zero_and_one(gain)
}

proof fn one_more_receiver(
  start: Ledger,
  before: Ledger,
  now: Ledger,
  giver: Holder,
  amount: Ratio,
  paid: [receivers.Receiver],
) {
  require paid.size > 0, is_part_way(start, before, giver, amount, paid[..paid.size - 1])
  require every holder: Holder {
    is_paid(
      holder,
      before.held_by(holder),
      now.held_by(holder),
      giver,
      :person(paid[paid.size - 1].name),
      amount.times(paid[paid.size - 1].portion.value()),
    )
  }

  claim is_part_way(start, now, giver, amount, paid)

  prove every holder: Holder {
    now.held_by(holder) == part_way(holder, start.held_by(holder), giver, amount, paid)
  } by {
    one_more_for(holder, start.held_by(holder), now.held_by(holder), giver, amount, paid)
  }
}

// What someone holds once each of the givers in `done` has given `rate` of their share in `start`.
spec fn after_givers(
  holder: Holder,
  start: Ledger,
  done: [Holder],
  rate: Ratio,
  all: Receivers,
) -> Ratio {
  had = start.held_by(holder)
  with_gain = had.plus(pooled(start.moves, done).times(rate).times(portion_of(holder, all.list)))
  if done.has(holder) { with_gain.minus(had.times(rate)) } else { with_gain }
}

spec fn have_given(
  start: Ledger,
  now: Ledger,
  done: [Holder],
  rate: Ratio,
  all: Receivers,
) -> Bool {
  every holder: Holder {
    now.held_by(holder) == after_givers(holder, start, done, rate, all)
  }
}

proof fn before_any_giver(start: Ledger, done: [Holder], rate: Ratio, all: Receivers) {
  require done.is_empty()
  claim have_given(start, start, done, rate, all)

  ratio.zero_and_one(rate)
  prove every holder: Holder {
    start.held_by(holder) == after_givers(holder, start, done, rate, all)
  } by {
    ratio.zero_and_one(start.held_by(holder))
    ratio.zero_and_one(portion_of(holder, all.list))
  }
}

// Some of a number that isn't negative is between zero and all of it.
proof fn takes_a_part(amount: Ratio, rate: Ratio) {
  require Ratio.zero().is_at_most(amount),
    Ratio.zero().is_at_most(rate),
    rate.is_at_most(Ratio.one())
  claim Ratio.zero().is_at_most(amount.times(rate)) and amount.times(rate).is_at_most(amount)

  ratio.zero_and_one(amount)
  ratio.multiply_out(amount, Ratio.zero(), rate)
  ratio.multiply_out(amount, rate, Ratio.one())
}

proof fn giver_has_enough(
  start: Ledger,
  giver: Holder,
  done: [Holder],
  rate: Ratio,
  all: Receivers,
) {
  require not done.has(giver), Ratio.zero().is_at_most(rate), rate.is_at_most(Ratio.one())
  claim start.held_by(giver).times(rate).is_at_most(after_givers(giver, start, done, rate, all))

  (had, paid, portion) =
    (start.held_by(giver), pooled(start.moves, done).times(rate), portion_of(giver, all.list))
  ledger.pool_has_each_share(start, done)
  receivers.portion_is_a_part(giver, all.list)
  takes_a_part(had, rate)
  ratio.add_in_order(had.times(rate), had, paid.times(portion))
}

proof fn one_more_giver_for(
  holder: Holder,
  start: Ledger,
  done: [Holder],
  rate: Ratio,
  all: Receivers,
) {
  require done.size > 0, not done[..done.size - 1].has(done[done.size - 1])

  spec (before, giver) = (done[..done.size - 1], done[done.size - 1])
  claim after_givers(holder, start, done, rate, all) == part_way(
    holder,
    after_givers(holder, start, before, rate, all),
    giver,
    start.held_by(giver).times(rate),
    all.list,
  )

  (had, portion) = (start.held_by(holder), portion_of(holder, all.list))
  (paid, gift) = (pooled(start.moves, before).times(rate), start.held_by(giver).times(rate))
  prove done.has(holder) == (before.has(holder) or holder == giver)
  ratio.swap_factors(pooled(start.moves, before), start.held_by(giver), rate)
  ratio.swap_factors(paid, gift, portion)
  ratio.zero_and_one(gift)
  ratio.regroup(had, paid.times(portion), gift.times(portion))
  ratio.subtract_first(had.plus(paid.times(portion)), had.times(rate), gift.times(portion))
}

proof fn one_more_giver(
  start: Ledger,
  before: Ledger,
  now: Ledger,
  done: [Holder],
  rate: Ratio,
  all: Receivers,
) {
  require done.size > 0, not done[..done.size - 1].has(done[done.size - 1])
  require have_given(start, before, done[..done.size - 1], rate, all)

  spec giver = done[done.size - 1]

  require every holder: Holder {
    now.held_by(holder)
      == part_way(holder, before.held_by(holder), giver, start.held_by(giver).times(rate), all.list)
  }

  claim have_given(start, now, done, rate, all)

  prove every holder: Holder {
    now.held_by(holder) == after_givers(holder, start, done, rate, all)
  } by {
    one_more_giver_for(holder, start, done, rate, all)
  }
}

proof fn passing_is_harmless(
  holder: Holder,
  start: Ledger,
  able: [Holder],
  share: Share,
  all: Receivers,
) {
  spec (had, pool) = (start.held_by(holder), pooled(start.moves, able))
  spec amount = passed(share, pool)
  claim is_harmless(holder, had, after_passing(holder, had, able, amount, pool, all), able, pool)

  (portion, rate) = (portion_of(holder, all.list), amount.over(pool))
  gain = amount.times(portion)
  ledger.pool_has_each_share(start, able)
  ratio.zero_and_one(pool)
  ratio.multiply_out(pool, Ratio.zero(), share.fraction.value())

  receivers.portion_is_a_part(holder, all.list)
  takes_a_part(amount, portion)
  ratio.compare(gain, amount, pool)
  ratio.compare(had, gain, gain)
  ratio.add_in_order(gain, pool, had)
  if able.has(holder) {
    ratio.divide(amount, pool)
    keeps_no_more_than_the_pool(had, pool, rate, gain)
  }
}

// What a giver keeps is part of what the pool keeps, and what they gain is part of what it gives.
proof fn keeps_no_more_than_the_pool(had: Ratio, pool: Ratio, rate: Ratio, gain: Ratio) {
  require had.is_at_most(pool), gain.is_at_most(pool.times(rate))
  require Ratio.zero().is_at_most(rate), rate.is_at_most(Ratio.one())
  claim had.plus(gain).minus(had.times(rate)).is_at_most(pool)

  others = pool.minus(had)
  (gift, from_others) = (had.times(rate), others.times(rate))
  takes_a_part(others, rate)
  ratio.regroup(pool, had, had)
  ratio.swap_factors(others, had, rate)

  ratio.add_in_order(from_others, others, gift)
  ratio.compare(gain, from_others.plus(gift), others.plus(gift))
  ratio.regroup(gain, gift, gift)
  ratio.add_in_order(gain.minus(gift), others, gift)

  ratio.compare(had, gain.minus(gift), pool)
  ratio.subtract_first(gain, gift, had)
}

proof fn all_give_at_one_rate(books: Ledger, able: [Holder], amount: Ratio, pool: Ratio) {
  claim total_given(books, able, amount, pool) == pooled(books.moves, able).times(amount.over(pool))

  if able.last() is some(last) {
    others = able[..able.size - 1]
    all_give_at_one_rate(books, others, amount, pool)
    ratio.swap_factors(pooled(books.moves, others), books.held_by(last), amount.over(pool))
  }
}
