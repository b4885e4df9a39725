// Generated histories, and a plain model of them that's written from SPEC.md and NOTES.md. The
// model counts whole parts of a huge denominator, and shares no code with the program.
import ./document { Basis, Kind, Rights }
import ./entry { Entry }

pub type Person = ann | bob | cy | di

pub table Where | typed: Str     | has_north: Bool | has_south: Bool {
  north         | "north"        | true            | false
  south         | "south"        | false           | true
  both          | "north, south" | true            | true
  everywhere    | "all"          | true            | true
}

pub table Amount | top: Int | bottom: Int {
  entire         | 1        | 1
  half           | 1        | 2
  third          | 1        | 3
  quarter        | 1        | 4
  too_much       | 5        | 4
}

// The first receiver's portion, in sixths. The next person in the alphabet gets the rest.
pub table Split | sixths: Int {
  sole          | 6
  equal         | 3
  uneven        | 2
}

pub data Event {
  kind: Kind,
  giver: Person,
  receiver: Person,
  split: Split,
  place: Where,
  rights: Rights,
  amount: Amount,
  basis: Basis,
}

pub type Events = List<Event> where it.size <= 14

// One event divides a share by a factor of 72 at most, so 72^16 parts are enough.
pub fn whole() -> i128 {
  var parts: i128 = 1
  for _ in 0..16 { parts *= 72 }
  parts
}

fn next(person: Person) -> Person { Person.all[(Int(person) + 1) % 4] }

// Starts with roots for all of north and half of south, so that most events have something to pass.
pub fn with_roots(events: [Event]) -> List<Event> {
  north = Event {
    kind: :root,
    giver: :ann,
    receiver: :ann,
    split: :equal,
    place: :north,
    rights: :both,
    amount: :entire,
    basis: :whole,
  }

  var history: List<Event> = [
    north,
    Event { ..north, receiver: :bob, place: :south, amount: :half },
  ]
  for event in events {
    // A root names its parcels, and its share is of the whole.
    place = if event.place is :everywhere { Where.both } else { event.place }
    history.push(if event.kind is :root { Event { ..event, place, basis: :whole } } else { event })
  }

  history
}

pub fn typed(event: Event) -> Entry {
  (first, second) = (event.receiver.name, next(event.receiver).name)
  Entry {
    date: "1900",
    kind: event.kind,
    reference: "Book 1",
    giver: event.giver.name,
    receivers: match event.split {
      :sole => "{first}"
      :equal => "{first}, {second}"
      :uneven => "{first} 1/3, {second}"
    },
    parcels: event.place.typed,
    rights: event.rights,
    share: "{event.amount.top}/{event.amount.bottom}",
    basis: event.basis,
  }
}

pub const unrooted = 4

// The tracts are north's surface and minerals, and then south's. Each has the parts of the four
// people, and then the unrooted parts. `flagged` has pairs of a row and a tract.
pub data Model {
  parts: List<List<i128>>,
  death_rows: List<Int?>,
  flagged: Set<(Int, Int)> = Set(),
  claims: List<Promise> = [],
}

// `person` has a claim to a tract, under the flagged document in `row`.
pub data Promise { person: Person, tract: Int, row: Int }

pub fn Model.new() -> Model {
  start: List<i128> = [0, 0, 0, 0, whole()]
  Model { parts: List.filled(4, start), death_rows: [none, none, none, none] }
}

pub fn Model.is_dead(self, person: Int) -> Bool { @death_rows[person] is not none }

pub fn touches(place: Where, rights: Rights, tract: Int) -> Bool {
  has_parcel = if tract < 2 { place.has_north } else { place.has_south }
  has_parcel and rights != if tract % 2 == 0 { Rights.minerals } else { Rights.surface }
}

pub fn Model.apply(edit self, row: Int, event: Event) {
  giver = if event.kind is :root { unrooted } else { Int(event.giver) }
  tracts = [0, 1, 2, 3].filter(
    tract => event.kind is not :death and touches(event.place, event.rights, tract)
  )
  skips_empty = event.place is :everywhere
    and event.basis is :own_share
    and tracts.any(tract => @parts[tract][giver] > 0)

  is_void = event.kind is :deed and @is_dead(giver)

  for tract in tracts {
    if event.kind is not :root and not is_void { @pass_claims(event, tract) }

    held = @parts[tract][giver]
    if held == 0 and skips_empty { continue }

    stated =
      (if event.basis is :whole { whole() } else { held }) / event.amount.bottom * event.amount.top
    if is_void or held == 0 or stated > held {
      _ = @flagged.add((row, tract))
      for person in receivers(event) { @claims.push(Promise { person, tract, row }) }
    }

    passed: i128 = if is_void { 0 } else { min(stated, held) }
    @parts[tract][giver] -= passed
    @parts[tract][Int(event.receiver)] += passed / 6 * event.split.sixths
    @parts[tract][Int(next(event.receiver))] += passed / 6 * (6 - event.split.sixths)
  }

  if event.kind is :death | :inheritance and not @is_dead(giver) { @death_rows[giver] = row }
}

fn receivers(event: Event) -> List<Person> {
  if event.split is :sole { [event.receiver] } else { [event.receiver, next(event.receiver)] }
}

// The rows that show the death of someone who's a receiver in no row.
pub fn unmatched_deaths(history: [Event]) -> List<Int> {
  named = history.filter(event => event.kind is not :death).flat_map(event => receivers(event))
  List
    .filled_by(history.size, row => row)
    .filter(row => history[row].kind is :death | :inheritance and not named.has(history[row].giver))
}

fn Model.pass_claims(edit self, event: Event, tract: Int) {
  passed = @claims.filter(promise => promise.person == event.giver and promise.tract == tract)
  if event.amount is :entire | :too_much { @claims.retain(promise => not passed.has(promise)) }
  for person in receivers(event) {
    @claims += passed.map(promise => Promise { ..promise, person })
  }
}
