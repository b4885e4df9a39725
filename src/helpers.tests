import ./entry { Entry }
import ./fraction { Fraction }
import ./title { Title }

pub fn of(text: Str) -> Fraction { Fraction.parse(text) else panic("{text} isn't a fraction") }

// A deed of all of the giver's share of both rights in the parcel North.
pub fn deed(giver: Str, receivers: Str) -> Entry {
  Entry { date: "1900", reference: "Book 1", giver, receivers, parcels: "North" }
}

pub fn root(receivers: Str) -> Entry { Entry { ..deed("The State", receivers), kind: :root } }

pub fn will(giver: Str, receivers: Str) -> Entry {
  Entry { ..deed(giver, receivers), kind: :inheritance, parcels: "all" }
}

pub fn death(giver: Str) -> Entry { Entry { ..deed(giver, ""), kind: :death } }

pub fn examined(entries: [Entry]) -> Title {
  title.examine(entries.map(typed => typed.read() catch e { panic("{e.message}") }))
}

pub const hale_farm: [u8] = embed "../examples/hale-farm.json"
