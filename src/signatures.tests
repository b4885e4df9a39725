import ./entry { Entry }
import ./helpers { death, deed, examined, of, root, will }
import ./model { Events, Model, Person }

const surface = Sale { rights: :surface }

fn sheet(entries: [Entry], sale: Sale) -> List<Text> {
  lines(examined(entries), sale).map(line => line.text).filter(text => not text.is_empty())
}

fn claimants(entries: [Entry]) -> List<Text> {
  parties(examined(entries), surface)
    .filter(party => party.interests.is_empty())
    .map(party => holder_name(party.holder))
}

test "owners, unresolved shares and claimants are listed apart" {
  entries = [Entry { ..root("Bob, Ann"), share: "2/3" }, death("Bob"), deed("Cy", "Di")]
  expect sheet(entries, surface) == [
    "Signatures for a sale of the surface in all parcels",
    "Owners who must sign",
    "[ ] Ann",
    "North surface: 1/3",
    "Unresolved shares, which nobody can sign for yet",
    "[?] The heirs of Bob (see #2 Death, 1900, Book 1)",
    "North surface: 1/3",
    "[?] Whoever holds what no root of title accounts for",
    "North surface: 1/3",
    "Claimants under flagged documents, who should sign a release",
    "[ ] Di",
    "North surface: a claim under #3 Deed, 1900, Book 1",
    "What the owners can convey",
    "North surface: 1/3 of the whole",
  ]
}

test "a sale needs only the holders of its own parcels and rights" {
  entries = [
    root("Ann"),
    Entry { ..deed("Ann", "Oil Co"), rights: :minerals },
    Entry { ..root("Bob"), parcels: "South" },
  ]
  (sale, signers) = each(
    (Sale {}, "[ ] Ann, [ ] Bob, [ ] Oil Co"),
    (surface, "[ ] Ann, [ ] Bob"),
    (Sale { parcels: :named(["North"]), rights: :minerals }, "[ ] Oil Co"),
  )
  expect sheet(entries, sale).filter(text => text.starts_with("[")).join(", ") == signers
}

test "a second buyer's claim follows their deeds and wills, until it reaches an owner" {
  start = [root("Ann"), deed("Ann", "Bob"), deed("Ann", "Cy")]
  expect claimants(start) == ["Cy"]
  expect claimants(start + [Entry { ..deed("Cy", "Di"), share: "1/2" }]) == ["Cy", "Di"]
  expect claimants(
    start + [
      Entry { ..root("Cy"), parcels: "South" },
      will("Cy", "Di"),
      Entry { ..deed("Di", "Bob"), parcels: "South" },
    ]
  ) == ["Di"]
  expect claimants(start + [death("Cy"), deed("Cy", "Bob")]) == ["Cy"]
  expect claimants(start + [deed("Cy", "Bob")]) == []
}

test "the list has each share that the model has, and a box only for the living" (
  events: Events,
  rights: Rights,
) {
  history = model.with_roots(events)
  var expected = Model.new()
  for row, event in history { expected.apply(row, event) }

  listed = sheet(history.map(event => model.typed(event)), Sale { rights })
  for at, person in Person.all {
    var shares = List<Text>()
    for tract, name in ["north surface", "north minerals", "south surface", "south minerals"] {
      parts = expected.parts[tract][at]
      is_for_sale = rights is :both or name.ends_with(rights.name)
      if is_for_sale and parts > 0 { shares.push("{name}: {of("{parts}/{model.whole()}")}") }
    }

    opening = if expected.is_dead[at] {
      "[?] The heirs of {person.name}"
    } else {
      "[ ] {person.name}"
    }

    start = listed.find_where(text => text.starts_with(opening)) else {
      expect shares == []
      continue
    }

    below = listed[start + 1..].split_where(text => not text.contains(": "))[0]
    expect below.filter(text => not text.contains("claim")) == shares
  }
}
