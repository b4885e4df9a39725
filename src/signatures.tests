import ./entry { Entry }
import ./helpers { death, deed, examined, of, root, will }
import ./model { Event, Events, Model, Person, Promise, Where }

const surface = Sale { rights: :surface }

fn sheet(entries: [Entry], sale: Sale) -> List<Text> {
  lines(examined(entries), sale).map(line => line.text).filter(text => not text.is_empty())
}

fn claimants(entries: [Entry], sale: Sale = surface) -> List<Text> {
  parties(examined(entries), sale)
    .filter(party => party.interests.is_empty())
    .map(party => holder_name(party.holder))
}

test "owners, unresolved shares and claimants are listed apart" {
  entries = [Entry { ..root("Bob, Ann"), share: "2/3" }, death("Bob"), deed("Cy", "Di")]
  expect sheet(entries, surface) == [
    "Signatures for a sale of the surface in all parcels",
    "Owners who must sign",
    "[ ] Ann",
    "North surface: 1/3",
    "Unresolved shares, which nobody can sign for yet",
    "[?] The heirs of Bob (see #2 Death, 1900, Book 1)",
    "North surface: 1/3",
    "[?] Whoever holds what no root of title accounts for",
    "North surface: 1/3",
    "Claimants under flagged documents, who should sign a release",
    "[ ] Di",
    "North surface: a claim under #3 Deed, 1900, Book 1",
    "What the owners can convey",
    "North surface: 1/3 of the whole",
  ]
}

test "a sale needs only the holders of its own parcels and rights" {
  entries = [
    root("Ann"),
    Entry { ..deed("Ann", "Oil Co"), rights: :minerals },
    Entry { ..root("Bob"), parcels: "South" },
  ]
  (sale, signers) = each(
    (Sale {}, "[ ] Ann, [ ] Bob, [ ] Oil Co"),
    (surface, "[ ] Ann, [ ] Bob"),
    (Sale { parcels: :named(["North"]), rights: :minerals }, "[ ] Oil Co"),
  )
  expect sheet(entries, sale).filter(text => text.starts_with("[")).join(", ") == signers
}

test "a second buyer's claim follows their deeds and wills, until it reaches an owner" {
  start = [root("Ann"), deed("Ann", "Bob"), deed("Ann", "Cy")]
  expect claimants(start) == ["Cy"]
  expect claimants(start + [Entry { ..deed("Cy", "Di"), share: "1/2" }]) == ["Cy", "Di"]
  expect claimants(
    start + [
      Entry { ..root("Cy"), parcels: "South" },
      will("Cy", "Di"),
      Entry { ..deed("Di", "Bob"), parcels: "South" },
    ]
  ) == ["Di"]
  expect claimants(start + [death("Cy"), deed("Cy", "Bob")]) == ["Cy"]
  expect claimants(start + [deed("Cy", "Bob")]) == []
}

test "every receiver of a flagged document is a claimant, and so is each of their heirs" {
  start = [root("Ann"), deed("Ann", "Bob"), deed("Ann", "Cy, Di")]
  expect claimants(start) == ["Cy", "Di"]
  expect claimants(start + [will("Di", "Ed, Flo")]) == ["Cy", "Ed", "Flo"]
}

test "a deed of the surface doesn't carry off a claim to the minerals" {
  entries = [root("Ann"), deed("Ed", "Cy"), Entry { ..deed("Cy", "Ann"), rights: :surface }]
  expect claimants(entries) == []
  expect claimants(entries, Sale { rights: :minerals }) == ["Cy"]
}

test "the sale of one parcel doesn't list the claimants to another" {
  entries = [Entry { ..root("Ann"), parcels: "North, South" }, deed("Ed", "Cy")]
  expect claimants(entries, Sale { parcels: :named(["North"]) }) == ["Cy"]
  expect claimants(entries, Sale { parcels: :named(["South"]) }) == []
}

test "a claim stays with someone who gives only a stated part of the whole" {
  half = Entry { ..deed("Bob", "Cy"), share: "1/2", basis: :whole }
  expect claimants([root("Ann, Bob"), deed("Ed", "Bob"), half]) == ["Bob"]
}

test "an inheritance under a misspelled name is cited even for a right that it doesn't name" {
  entries = [root("T. J. Mercer"), Entry { ..will("T.J. Mercer", "Ann"), rights: :surface }]
  expect sheet(entries, Sale { rights: :minerals })[1..5] == [
    "Deaths of people to whom no document gives anything",
    "[!] T.J. Mercer: check the spelling in #2 Inheritance, 1900, Book 1",
    "Owners who must sign",
    "[ ] T. J. Mercer",
  ]
}

const tract_names: List<Text> = [
  "north surface", "north minerals", "south surface", "south minerals",
]

fn model_citation(history: [Event], row: Int) -> Text {
  "#{row + 1} {history[row].kind.title}, 1900, Book 1"
}

fn model_shares(state: Model, holder: Int, tracts: [Int]) -> List<Text> {
  tracts
    .filter(tract => state.holds(tract, holder))
    .map(tract => "{tract_names[tract]}: {of(state.share(tract, [holder]))}")
}

// The whole list below its first line, as the model would have it.
fn model_sheet(history: [Event], state: Model, tracts: [Int]) -> List<Text> {
  var owners = List<Text>(), unresolved = List<Text>(), releases = List<Text>()
  unrooted = model_shares(state, model.unrooted, tracts)
  if not unrooted.is_empty() {
    unresolved = ["[?] Whoever holds what no root of title accounts for"] + unrooted
  }

  for at, person in Person.all {
    var block: List<Text> = ["[ ] {person.name}"]
    if state.death_rows[at] is some(row) {
      block = ["[?] The heirs of {person.name} (see {model_citation(history, row)})"]
    }

    shares = model_shares(state, at, tracts)
    block += shares
    for tract in tracts {
      for row in 0..history.size {
        if not state.claims.has(Promise { person, tract, row }) { continue }
        block.push("{tract_names[tract]}: a claim under {model_citation(history, row)}")
      }
    }

    if shares.is_empty() {
      if block.size > 1 { releases += block }
    } else if state.is_dead(at) {
      unresolved += block
    } else {
      owners += block
    }
  }

  deaths = model.unmatched_deaths(history).map(row => {
    "[!] {history[row].giver.name}: check the spelling in {model_citation(history, row)}"
  })

  model_section("Deaths of people to whom no document gives anything", deaths)
    + model_section("Owners who must sign", owners)
    + model_section("Unresolved shares, which nobody can sign for yet", unresolved)
    + model_section("Claimants under flagged documents, who should sign a release", releases)
    + model_section("What the owners can convey", tracts.map(tract => model_coverage(state, tract)))
}

fn model_section(heading: Text, below: List<Text>) -> List<Text> {
  if below.is_empty() { [] } else { [heading] + below }
}

fn model_coverage(state: Model, tract: Int) -> Text {
  share = of(state.share(tract, [0, 1, 2, 3].filter(at => not state.is_dead(at))))
  if share == of("0") { return "{tract_names[tract]}: nothing" }
  if share == of("1") { return "{tract_names[tract]}: the whole" }
  "{tract_names[tract]}: {share} of the whole"
}

test "the whole list agrees with the model, for every sale" (events: Events) {
  history = model.with_roots(events)
  var state = Model.new()
  for row, event in history { state.apply(row, event) }

  title = examined(history.map(event => model.typed(event)))
  for place in Where.all {
    parcels: Parcels = if place is :everywhere {
      :all_parcels
    } else {
      :named(place.typed.split_text(", ").map(name => Text(name)))
    }

    for rights in Rights.all {
      tracts = [0, 1, 2, 3].filter(tract => model.touches(place, rights, tract))
      listed = lines(title, Sale { parcels, rights }).map(line => line.text)
      expect listed[1..].filter(text => not text.is_empty()) == model_sheet(history, state, tracts)
    }
  }
}
