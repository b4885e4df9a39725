// The chain of title to one right in one parcel: what each document passes there, and what's wrong
// with it.
import ./document { Share, Tract }
import ./fraction { Fraction }
import ./ledger { Holder, Ledger, Move }
import ./ratio { Ratio }
import ./receivers { Receivers, portion_of, total_portion }

part proofs/chain

pub type Fault =
  | given_twice(earlier_rows: List<Size>)  // The giver has too little left after those rows.
  | more_than_held                         // The giver never had that much.
  | no_title                               // The giver never had anything.
  | after_death(death_row: Size)

// The document in `row` says that it gives `stated` of the whole, and its giver held `held`.
pub data Flag { row: Size, fault: Fault, stated: Fraction, held: Fraction }

pub type Chain {
  pub readonly tract: Tract,
  pub readonly ledger: Ledger,
  pub readonly flags: List<Flag>,
}

pub fn Chain.new(tract: Tract) -> Chain { Chain { tract, ledger: Ledger.new(), flags: [] } }

pub spec fn Chain.has_flag(self, row: Int) -> Bool {
  any flag in @flags { flag.row == row }
}

// Half of the whole is one half, and half of someone's share is half of what they hold.
pub spec fn stated(share: Share, held: Ratio) -> Ratio {
  if share.basis is :whole { share.fraction.value() } else { held.times(share.fraction.value()) }
}

pub spec fn is_sound(share: Share, held: Ratio) -> Bool {
  held != Ratio.zero() and stated(share, held).is_at_most(held)
}

// What a document states, or as much of that as its giver holds.
pub spec fn passed(share: Share, held: Ratio) -> Ratio {
  if stated(share, held).is_at_most(held) { stated(share, held) } else { held }
}

// What someone who `had` a share holds once `giver` has passed `amount` to `receivers`.
pub spec fn after_passing(
  holder: Holder,
  had: Ratio,
  giver: Holder,
  amount: Ratio,
  receivers: Receivers,
) -> Ratio {
  with_gain = had.plus(amount.times(portion_of(holder, receivers.list)))
  if holder == giver { with_gain.minus(amount) } else { with_gain }
}

spec fn is_harmless(
  holder: Holder,
  had: Ratio,
  has: Ratio,
  giver: Holder,
  giver_had: Ratio,
) -> Bool {
  if holder == giver {
    has.is_at_most(had)
  } else {
    had.is_at_most(has) and has.is_at_most(had.plus(giver_had))
  }
}

// The earlier moves are kept, and each new one is from `giver` to one of `receivers`, in `row`.
pub spec fn adds_moves(
  before: [Move],
  after: [Move],
  row: Int,
  giver: Holder,
  receivers: Receivers,
) -> Bool {
  before.is_prefix_of(after) and every at in before.size..after.size {
    after[at].row == row and after[at].giver == giver and receivers.has(after[at].receiver)
  }
}

pub spec fn adds_flag(before: [Flag], after: [Flag], row: Int) -> Bool {
  after.size == before.size + 1 and before.is_prefix_of(after) and after[before.size].row == row
}

// How much of the whole a document says that it gives.
pub fn stated_amount(share: Share, held: Fraction) -> Fraction {
  claim result.value() == stated(share, held.value())

  match share.basis {
    :whole => share.fraction
    :own_share => held.times(share.fraction)
  }
}

// Passes what a document states, or as much of that as its giver holds.
pub fn Chain.convey(edit self, row: Size, giver: Holder, share: Share, receivers: Receivers) {
  proved require every move in @ledger.moves { move.row <= row }
  spec before = (old @ledger).held_by(giver)

  // The giver loses what passes, and each receiver gains their portion of it.
  claim every holder: Holder {
    @ledger.held_by(holder) == after_passing(
      holder,
      (old @ledger).held_by(holder),
      giver,
      passed(share, before),
      receivers,
    )
  }

  // Whatever it says, only its giver can lose by it, and nobody gains more than the giver had.
  claim every holder: Holder {
    is_harmless(holder, (old @ledger).held_by(holder), @ledger.held_by(holder), giver, before)
  } by {
    passing_is_harmless(holder, (old @ledger).held_by(holder), giver, before, share, receivers)
  }

  // It's flagged exactly when its giver holds nothing, or less than it gives.
  claim if is_sound(share, before) {
    @flags == old @flags
  } else {
    adds_flag(old @flags, @flags, row)
  }

  // Whatever it says, it can't touch the share of anyone whom it doesn't name.
  claim every other: Holder {
    other == giver
      or receivers.has(other)
      or @ledger.shares.get(other) == (old @ledger).shares.get(other)
  }

  // Each transfer is recorded under this document.
  claim adds_moves((old @ledger).moves, @ledger.moves, row, giver, receivers)
  claim @tract == old @tract

  held = @ledger.share_of(giver)
  given = stated_amount(share, held)
  is_short = held.is_zero() or given.exceeds(held)
  proof ratio.compare(given.value(), held.value(), held.value())
  if is_short {
    @flags.push(Flag { row, fault: why_short(@ledger, giver), stated: given, held })
  }

  distribute(edit @ledger, row, giver, if is_short { held } else { given }, receivers)
}

fn distribute(
  edit ledger: Ledger,
  row: Size,
  giver: Holder,
  amount: Fraction,
  receivers: Receivers,
) {
  proved require every move in ledger.moves { move.row <= row }
  proved require amount.value().is_at_most(ledger.held_by(giver))
  claim every holder: Holder {
    ledger.held_by(holder)
      == after_passing(holder, (old ledger).held_by(holder), giver, amount.value(), receivers)
  }

  claim every other: Holder {
    other == giver
      or receivers.has(other)
      or ledger.shares.get(other) == (old ledger).shares.get(other)
  }

  claim adds_moves((old ledger).moves, ledger.moves, row, giver, receivers)

  spec start = ledger
  proof before_any_receiver(start, giver, amount.value(), receivers)
  for at, receiver in receivers.list {
    invariant is_part_way(start, ledger, giver, amount.value(), receivers.list[..at])

    holder = Holder.person(receiver.name)
    portion = amount.times(receiver.portion)
    spec so_far = ledger
    proof enough_is_left(start.held_by(giver), giver, amount.value(), receivers, at)

    // A giver who is also a receiver just keeps that portion.
    if holder != giver and not portion.is_zero() { ledger.move(row, giver, holder, portion) }
    proof one_more_receiver(start, so_far, ledger, giver, amount.value(), receivers.list[..at + 1])
  }

  proof ratio.zero_and_one(amount.value())
}

fn why_short(ledger: Ledger, giver: Holder) -> Fault {
  var earlier_rows = ledger.moves.filter(move => move.giver == giver).map(move => move.row)
  earlier_rows.dedup()
  if not earlier_rows.is_empty() { return :given_twice(earlier_rows) }
  if ledger.share_of(giver).is_zero() { :no_title } else { :more_than_held }
}

// Flags a deed whose signer had already died. It passes nothing.
pub fn Chain.reject(edit self, row: Size, giver: Holder, share: Share, death_row: Size) {
  claim identical(@ledger, old @ledger) and @tract == old @tract
  claim adds_flag(old @flags, @flags, row)

  held = @ledger.share_of(giver)
  @flags.push(Flag {
    row,
    fault: :after_death(death_row),
    stated: stated_amount(share, held),
    held,
  })
}
