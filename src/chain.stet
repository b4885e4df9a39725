// The chain of title to one right in one parcel: what each document passes there, and what's wrong
// with it.
//
// A document's `sources` are all of its givers. Those who are `able` to give leave out any signer
// who had died, and what they hold together is the *pool*.
import ./document { Share, Tract }
import ./fraction { Fraction }
import ./ledger { Holder, Ledger, Move, are_distinct, pooled }
import ./ratio { Ratio }
import ./receivers { Receivers, portion_of, total_portion }

part proofs/chain

pub type Fault =
  | given_twice(earlier_rows: List<Size>)  // The giver has too little left after those rows.
  | more_than_held                         // The giver never had that much.
  | no_title                               // The giver never had anything.
  | after_death(death_row: Size)

// The document in `row` says that it gives `stated` of the whole, and its givers held `held`. A
// flag with a `signer` is about that one alone.
pub data Flag { row: Size, fault: Fault, stated: Fraction, held: Fraction, signer: Holder? = none }

pub type Chain {
  pub readonly tract: Tract,
  pub readonly ledger: Ledger,
  pub readonly flags: List<Flag>,
}

pub fn Chain.new(tract: Tract) -> Chain { Chain { tract, ledger: Ledger.new(), flags: [] } }

pub spec fn Chain.has_flag(self, row: Int) -> Bool {
  any flag in @flags { flag.row == row }
}

// Half of the whole is one half, and half of someone's share is half of what they hold.
pub spec fn stated(share: Share, held: Ratio) -> Ratio {
  if share.basis is :whole { share.fraction.value() } else { held.times(share.fraction.value()) }
}

pub spec fn is_sound(share: Share, held: Ratio) -> Bool {
  held != Ratio.zero() and stated(share, held).is_at_most(held)
}

// What a document states, or as much of that as its givers hold.
pub spec fn passed(share: Share, held: Ratio) -> Ratio {
  if stated(share, held).is_at_most(held) { stated(share, held) } else { held }
}

// The part of `amount` that comes from a giver who `had` a share of the `pool`.
pub spec fn contribution(had: Ratio, amount: Ratio, pool: Ratio) -> Ratio {
  had.times(amount.over(pool))
}

// What someone who `had` a share holds once the `able` have passed `amount` of their `pool`.
pub spec fn after_passing(
  holder: Holder,
  had: Ratio,
  able: [Holder],
  amount: Ratio,
  pool: Ratio,
  receivers: Receivers,
) -> Ratio {
  with_gain = had.plus(amount.times(portion_of(holder, receivers.list)))
  if able.has(holder) { with_gain.minus(contribution(had, amount, pool)) } else { with_gain }
}

spec fn total_given(books: Ledger, able: [Holder], amount: Ratio, pool: Ratio) -> Ratio {
  last = able.last() else return Ratio.zero()
  total_given(books, able[..able.size - 1], amount, pool)
    .plus(contribution(books.held_by(last), amount, pool))
}

// Nobody gives more than they hold, and together they give just what the receivers divide.
pub proof fn givers_give_what_passes(books: Ledger, able: [Holder], share: Share) {
  spec pool = pooled(books.moves, able)
  spec amount = passed(share, pool)
  claim every giver in able {
    gift = contribution(books.held_by(giver), amount, pool)
    Ratio.zero().is_at_most(gift) and gift.is_at_most(books.held_by(giver))
  } by {
    takes_a_part(books.held_by(giver), amount.over(pool))
  }

  claim total_given(books, able, amount, pool) == amount

  ledger.pool_has_each_share(books, able)
  ratio.zero_and_one(pool)
  ratio.multiply_out(pool, Ratio.zero(), share.fraction.value())
  ratio.divide(amount, pool)
  all_give_at_one_rate(books, able, amount, pool)
}

spec fn is_harmless(holder: Holder, had: Ratio, has: Ratio, able: [Holder], pool: Ratio) -> Bool {
  if able.has(holder) {
    has.is_at_most(pool)
  } else {
    had.is_at_most(has) and has.is_at_most(had.plus(pool))
  }
}

// The earlier moves are kept, and each new one is from one of the `able` to one of `receivers`, in
// `row`.
pub spec fn adds_moves(
  before: [Move],
  after: [Move],
  row: Int,
  able: [Holder],
  receivers: Receivers,
) -> Bool {
  before.is_prefix_of(after) and every at in before.size..after.size {
    after[at].row == row and able.has(after[at].giver) and receivers.has(after[at].receiver)
  }
}

pub spec fn adds_flags(before: [Flag], after: [Flag], row: Int) -> Bool {
  before.is_prefix_of(after) and every at in before.size..after.size { after[at].row == row }
}

pub spec fn adds_flag(before: [Flag], after: [Flag], row: Int) -> Bool {
  after.size == before.size + 1 and adds_flags(before, after, row)
}

// How much of the whole a document says that it gives.
pub fn stated_amount(share: Share, held: Fraction) -> Fraction {
  claim result.value() == stated(share, held.value())

  match share.basis {
    :whole => share.fraction
    :own_share => held.times(share.fraction)
  }
}

// How much of `amount` comes from a giver who `held` some of the `pool`.
pub fn part_from(held: Fraction, amount: Fraction, pool: Fraction) -> Fraction {
  proved require amount.value().is_at_most(pool.value())
  claim result.value() == contribution(held.value(), amount.value(), pool.value())

  proof ratio.divide(amount.value(), pool.value())
  proof ratio.zero_and_one(held.value())
  if pool.is_zero() { return Fraction.zero() }

  // Most documents have one giver, and this saves them the arithmetic.
  if held == pool { amount } else { held.times(amount.over(pool)) }
}

// Passes what a document states, or as much of that as the `able` hold together. `sources` only
// decides which earlier rows a flag cites.
pub fn Chain.convey(
  edit self,
  row: Size,
  able: [Holder],
  sources: [Holder],
  share: Share,
  receivers: Receivers,
) {
  proved require every move in @ledger.moves { move.row <= row }
  proved require are_distinct(able)
  spec before = pooled((old @ledger).moves, able)

  // The givers lose what passes, in proportion to what they held, and each receiver gains their
  // portion of it.
  claim every holder: Holder {
    @ledger.held_by(holder) == after_passing(
      holder,
      (old @ledger).held_by(holder),
      able,
      passed(share, before),
      before,
      receivers,
    )
  }

  // Whatever it says, only its givers can lose by it, and nobody gains more than they had. None of
  // them ends up with more than they all had.
  claim every holder: Holder {
    is_harmless(holder, (old @ledger).held_by(holder), @ledger.held_by(holder), able, before)
  } by {
    passing_is_harmless(holder, old @ledger, able, share, receivers)
  }

  // It's flagged exactly when its givers hold nothing, or less than it gives.
  claim if is_sound(share, before) {
    @flags == old @flags
  } else {
    adds_flag(old @flags, @flags, row)
  }

  // Whatever it says, it can't touch the share of anyone whom it doesn't name.
  claim every other: Holder {
    able.has(other)
      or receivers.has(other)
      or @ledger.shares.get(other) == (old @ledger).shares.get(other)
  }

  // Each transfer is recorded under this document.
  claim adds_moves((old @ledger).moves, @ledger.moves, row, able, receivers)
  claim @tract == old @tract

  pool = @ledger.pool_of(able)
  given = stated_amount(share, pool)
  is_short = pool.is_zero() or given.exceeds(pool)
  proof ratio.compare(given.value(), pool.value(), pool.value())
  if is_short {
    @flags.push(Flag { row, fault: why_short(@ledger, able, sources), stated: given, held: pool })
  }

  pay_out(edit @ledger, row, able, if is_short { pool } else { given }, pool, receivers)
}

fn pay_out(
  edit ledger: Ledger,
  row: Size,
  able: [Holder],
  amount: Fraction,
  pool: Fraction,
  receivers: Receivers,
) {
  proved require every move in ledger.moves { move.row <= row }
  proved require are_distinct(able), pool.value() == pooled(ledger.moves, able)
  proved require amount.value().is_at_most(pool.value())
  claim every holder: Holder {
    ledger.held_by(holder) == after_passing(
      holder,
      (old ledger).held_by(holder),
      able,
      amount.value(),
      pool.value(),
      receivers,
    )
  }

  claim every other: Holder {
    able.has(other)
      or receivers.has(other)
      or ledger.shares.get(other) == (old ledger).shares.get(other)
  }

  claim adds_moves((old ledger).moves, ledger.moves, row, able, receivers)

  // Every part is worked out before any is paid, since one giver may receive from another.
  parts = able.map(giver => part_from(ledger.share_of(giver), amount, pool))
  spec (start, rate) = (ledger, amount.value().over(pool.value()))
  proof ratio.divide(amount.value(), pool.value())
  proof before_any_giver(start, able[..0], rate, receivers)
  for at, giver in able {
    invariant have_given(start, ledger, able[..at], rate, receivers)
    invariant adds_moves(start.moves, ledger.moves, row, able, receivers)

    spec so_far = ledger
    proof giver_has_enough(start, giver, able[..at], rate, receivers)
    distribute(edit ledger, row, giver, parts[at], receivers)
    proof one_more_giver(start, so_far, ledger, able[..at + 1], rate, receivers)
  }
}

fn distribute(
  edit ledger: Ledger,
  row: Size,
  giver: Holder,
  amount: Fraction,
  receivers: Receivers,
) {
  proved require every move in ledger.moves { move.row <= row }
  proved require amount.value().is_at_most(ledger.held_by(giver))
  claim every holder: Holder {
    ledger.held_by(holder)
      == part_way(holder, (old ledger).held_by(holder), giver, amount.value(), receivers.list)
  }

  claim every other: Holder {
    other == giver
      or receivers.has(other)
      or ledger.shares.get(other) == (old ledger).shares.get(other)
  }

  claim adds_moves((old ledger).moves, ledger.moves, row, [giver], receivers)

  spec start = ledger
  proof before_any_receiver(start, giver, amount.value(), receivers)
  for at, receiver in receivers.list {
    invariant is_part_way(start, ledger, giver, amount.value(), receivers.list[..at])

    holder = Holder.person(receiver.name)
    portion = amount.times(receiver.portion)
    spec so_far = ledger
    proof enough_is_left(start.held_by(giver), giver, amount.value(), receivers, at)

    // A giver who is also a receiver just keeps that portion.
    if holder != giver and not portion.is_zero() { ledger.move(row, giver, holder, portion) }
    proof one_more_receiver(start, so_far, ledger, giver, amount.value(), receivers.list[..at + 1])
  }
}

// What went to another of the `sources` isn't given twice, since they join in giving it.
fn why_short(ledger: Ledger, able: [Holder], sources: [Holder]) -> Fault {
  var earlier_rows = ledger.moves
    .filter(move => able.has(move.giver) and not sources.has(move.receiver))
    .map(move => move.row)
  earlier_rows.dedup()
  if not earlier_rows.is_empty() { return :given_twice(earlier_rows) }
  if able.any(giver => ledger.holds(giver)) { :more_than_held } else { :no_title }
}

// Flags a signer who gives nothing, because they had died or else because they hold nothing.
pub fn Chain.flag_signer(edit self, row: Size, signer: Holder, share: Share, death_row: Size?) {
  claim identical(@ledger, old @ledger) and @tract == old @tract
  claim adds_flag(old @flags, @flags, row)

  held = @ledger.share_of(signer)
  fault: Fault = if death_row is some(died) {
    :after_death(died)
  } else {
    why_short(@ledger, [signer], [signer])
  }

  @flags.push(Flag { row, fault, stated: stated_amount(share, held), held, signer })
}
