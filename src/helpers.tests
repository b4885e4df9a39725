import ./document { Rights }
import ./entry { Entry }
import ./fraction { Fraction }
import ./title { Title }

pub fn of(text: Str) -> Fraction { Fraction.parse(text) else panic("{text} isn't a fraction") }

// Unless a test says otherwise, it gives all of the giver's share of both rights in North.
pub fn deed(
  giver: Str,
  receivers: Str,
  date: Str = "1900",
  reference: Str = "Book 1",
  parcels: Str = "North",
  rights: Rights = :both,
  share: Str = "all",
) -> Entry {
  Entry { date, reference, giver, receivers, parcels, rights, share }
}

pub fn root(
  receivers: Str,
  date: Str = "1900",
  parcels: Str = "North",
  share: Str = "all",
) -> Entry {
  Entry { ..deed("The State", receivers, date, parcels: parcels, share: share), kind: :root }
}

pub fn will(giver: Str, receivers: Str) -> Entry {
  Entry { ..deed(giver, receivers, parcels: "all"), kind: :inheritance }
}

pub fn death(giver: Str, date: Str = "1900") -> Entry {
  Entry { ..deed(giver, "", date), kind: :death }
}

// The same row, with its share taken as a fraction of the whole.
pub fn of_whole(row: Entry) -> Entry { Entry { ..row, basis: :whole } }

pub fn examined(entries: [Entry]) -> Title {
  title.examine(entries.map(typed => typed.read() catch e { panic("{e.message}") }))
}

pub const hale_farm: [u8] = embed "../examples/hale-farm.json"
