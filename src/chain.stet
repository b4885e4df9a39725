// The chain of title to one right in one parcel: what each document passes there, and what's wrong
// with it.
import ./document { Share, Tract }
import ./fraction { Fraction, is_at_most, is_product }
import ./ledger { Holder, Ledger }
import ./receivers { Receivers }

pub type Fault =
  | given_twice(earlier_rows: List<Size>)  // The giver has too little left after those rows.
  | more_than_held                         // The giver never had that much.
  | no_title                               // The giver never had anything.
  | after_death(death_row: Size)

// The document in `row` says that it gives `stated` of the whole, and its giver held `held`.
pub data Flag { row: Size, fault: Fault, stated: Fraction, held: Fraction }

pub type Chain {
  pub readonly tract: Tract,
  pub readonly ledger: Ledger,
  pub readonly flags: List<Flag>,
}

pub fn Chain.new(tract: Tract) -> Chain { Chain { tract, ledger: Ledger.new(), flags: [] } }

// How much of the whole a document says that it gives.
pub fn stated_amount(share: Share, held: Fraction) -> Fraction {
  claim if share.basis is :whole { result == share.fraction }
  claim if share.basis is :own_share { is_product(result, share.fraction, held) }

  match share.basis {
    :whole => share.fraction
    :own_share => share.fraction.times(held)
  }
}

// Passes what a document states, or as much of that as its giver holds.
pub fn Chain.convey(edit self, row: Size, giver: Holder, share: Share, receivers: Receivers) {
  spec before = (old @ledger).share_of(giver)
  spec is_sound = before.top() > 0 and is_at_most(stated_amount(share, before), before)

  // It's flagged exactly when its giver holds nothing, or less than it gives.
  claim if is_sound { @flags == old @flags } else { @flags.size == (old @flags).size + 1 }
  claim if not is_sound {
    @flags[..@flags.size - 1] == old @flags and @flags[@flags.size - 1].row == row
  }

  // Whatever it says, it can't touch the share of anyone whom it doesn't name.
  claim every other: Holder {
    is_party(other, giver, receivers)
      or @ledger.shares.get(other) == (old @ledger).shares.get(other)
  }

  held = @ledger.share_of(giver)
  stated = stated_amount(share, held)
  is_short = held.is_zero() or stated.exceeds(held)
  if is_short {
    @flags.push(Flag { row, fault: why_short(@ledger, giver), stated, held })
  }

  distribute(edit @ledger, row, giver, if is_short { held } else { stated }, receivers)
}

spec fn is_party(holder: Holder, giver: Holder, receivers: Receivers) -> Bool {
  holder == giver or any receiver in receivers.list { holder == :person(receiver.name) }
}

fn distribute(
  edit ledger: Ledger,
  row: Size,
  giver: Holder,
  amount: Fraction,
  receivers: Receivers,
) {
  claim every other: Holder {
    is_party(other, giver, receivers) or ledger.shares.get(other) == (old ledger).shares.get(other)
  }

  for receiver in receivers.list {
    holder = Holder.person(receiver.name)
    portion = amount.times(receiver.portion)

    // A giver who is also a receiver just keeps that portion.
    if holder != giver and not portion.is_zero() { ledger.move(row, giver, holder, portion) }
  }
}

fn why_short(ledger: Ledger, giver: Holder) -> Fault {
  var earlier_rows = ledger.moves.filter(move => move.giver == giver).map(move => move.row)
  earlier_rows.dedup()
  if not earlier_rows.is_empty() { return :given_twice(earlier_rows) }
  if ledger.share_of(giver).is_zero() { :no_title } else { :more_than_held }
}

// Flags a deed whose signer had already died. It passes nothing.
pub fn Chain.reject(edit self, row: Size, giver: Holder, share: Share, death_row: Size) {
  held = @ledger.share_of(giver)
  @flags.push(Flag {
    row,
    fault: :after_death(death_row),
    stated: stated_amount(share, held),
    held,
  })
}
