// Generated histories, and a plain model of them that's written from SPEC.md and NOTES.md. The
// model counts whole parts of each tract, and shares no code with the program.
import big { Nat }
import ./document { Basis, Kind, Rights }
import ./entry { Entry }

pub type Person = ann | bob | cy | di

pub table Where | typed: Str     | has_north: Bool | has_south: Bool {
  north         | "north"        | true            | false
  south         | "south"        | false           | true
  both          | "north, south" | true            | true
  everywhere    | "all"          | true            | true
}

pub table Amount | top: Int | bottom: Int {
  entire         | 1        | 1
  half           | 1        | 2
  third          | 1        | 3
  quarter        | 1        | 4
  too_much       | 5        | 4
}

// The first receiver's portion, in sixths. The next person in the alphabet gets the rest.
pub table Split | sixths: Int {
  sole          | 6
  equal         | 3
  uneven        | 2
}

pub type Signing = absent | signs | as_spouse

// `cosigners` says whether each of the three people after the giver also signs, if it's a deed.
pub data Event {
  kind: Kind,
  giver: Person,
  cosigners: [Signing; 3]? = none,
  receiver: Person,
  split: Split,
  place: Where,
  rights: Rights,
  amount: Amount,
  basis: Basis,
}

pub type Events = List<Event> where it.size <= 14

fn next(person: Person) -> Person { Person.all[(Int(person) + 1) % 4] }

// Starts with roots for all of north and half of south, so that most events have something to pass.
pub fn with_roots(events: [Event]) -> List<Event> {
  north = Event {
    kind: :root,
    giver: :ann,
    receiver: :ann,
    split: :equal,
    place: :north,
    rights: :both,
    amount: :entire,
    basis: :whole,
  }

  var history: List<Event> = [
    north,
    Event { ..north, receiver: :bob, place: :south, amount: :half },
  ]
  for event in events {
    // A root names its parcels, and its share is of the whole.
    place = if event.place is :everywhere { Where.both } else { event.place }
    history.push(if event.kind is :root { Event { ..event, place, basis: :whole } } else { event })
  }

  history
}

// A generated history, in which roots and inheritances become deeds too.
pub fn mostly_deeds(events: [Event]) -> List<Event> {
  with_roots(events.map(event => if event.kind is :death {
    event
  } else {
    Event { ..event, kind: :deed }
  }))
}

pub data Signer { person: Person, is_spouse: Bool = false }

pub fn signers(event: Event) -> List<Signer> {
  var found: List<Signer> = [Signer { person: event.giver }], person = event.giver
  (:deed, some(cosigners)) = (event.kind, event.cosigners) else return found
  for signing in cosigners {
    person = next(person)
    if signing is not :absent {
      found.push(Signer { person, is_spouse: signing is :as_spouse })
    }
  }

  found
}

pub fn typed(event: Event) -> Entry {
  (first, second) = (event.receiver.name, next(event.receiver).name)
  Entry {
    date: "1900",
    kind: event.kind,
    reference: "Book 1",
    giver: signers(event)
      .map(signer => "{signer.person.name}{if signer.is_spouse { " (spouse)" } else { "" }}")
      .join(", "),
    receivers: match event.split {
      :sole => "{first}"
      :equal => "{first}, {second}"
      :uneven => "{first} 1/3, {second}"
    },
    parcels: event.place.typed,
    rights: event.rights,
    share: "{event.amount.top}/{event.amount.bottom}",
    basis: event.basis,
  }
}

pub const unrooted = 4

// The tracts are north's surface and minerals, and then south's. Each has the parts of the four
// people, and then the unrooted parts, which together are its whole.
pub data Model {
  parts: List<List<Nat>>,
  death_rows: List<Int?>,
  flags: List<Warning> = [],
  claims: List<Promise> = [],
  sales: List<Sale> = [],
}

// It may be about one of several signers. `cites` has the rows of a share that's given twice.
pub data Warning { row: Int, tract: Int, signer: Int? = none, cites: List<Int> = [] }

data Sale { row: Int, tract: Int, giver: Int, receiver: Int }

// `person` has a claim to a tract, under the flagged document in `row`.
pub data Promise { person: Person, tract: Int, row: Int }

pub fn Model.new() -> Model {
  start = [0, 0, 0, 0, 1].map(count => number(count))
  Model { parts: List.filled(4, start), death_rows: [none, none, none, none] }
}

pub fn Model.is_dead(self, person: Int) -> Bool { @death_rows[person] is not none }

pub fn Model.is_flagged(self, row: Int, tract: Int) -> Bool {
  @flags.any(flag => flag.row == row and flag.tract == tract)
}

pub fn Model.holds(self, tract: Int, holder: Int) -> Bool { not @parts[tract][holder].is_zero() }

// What these holders have together, as a fraction that may not be in lowest terms.
pub fn Model.share(self, tract: Int, holders: [Int]) -> Text {
  "{@count(tract, holders)}/{@whole(tract)}"
}

fn Model.count(self, tract: Int, holders: [Int]) -> Nat {
  var total = number(0)
  for holder in holders { total = total.add(@parts[tract][holder]) }
  total
}

fn Model.whole(self, tract: Int) -> Nat { @count(tract, [0, 1, 2, 3, unrooted]) }

fn number(count: Int) -> Nat { Nat.from_u64(u64(count)) }

pub fn touches(place: Where, rights: Rights, tract: Int) -> Bool {
  has_parcel = if tract < 2 { place.has_north } else { place.has_south }
  has_parcel and rights != if tract % 2 == 0 { Rights.minerals } else { Rights.surface }
}

pub fn Model.apply(edit self, row: Int, event: Event) {
  named =
    signers(event).map(signer => if event.kind is :root { unrooted } else { Int(signer.person) })
  living = named.filter(giver => event.kind is not :deed or not @is_dead(giver))
  tracts = [0, 1, 2, 3].filter(
    tract => event.kind is not :death and touches(event.place, event.rights, tract)
  )
  owners = named.filter(giver => tracts.any(tract => @holds(tract, giver)))
  is_sweeping = event.place is :everywhere and event.basis is :own_share

  for tract in tracts {
    // Make the parts fine enough for halves, thirds and quarters.
    @parts[tract] = @parts[tract].map(count => count.mul(number(12)))
    (pool, whole) = (@count(tract, living), @whole(tract))
    stated = divided(if event.basis is :whole { whole } else { pool }, number(event.amount.bottom))
      .mul(number(event.amount.top))

    is_short = pool.is_zero() or stated.compare(pool) > 0
    is_excused = is_sweeping and pool.is_zero() and living.any(giver => owners.has(giver))
    if is_short and not is_excused and (named.size > 1 or living.size == 1) {
      @flags.push(Warning { row, tract, cites: @rows_sold(tract, living, named) })
    }

    for at, giver in named {
      if not living.has(giver) {
        if is_sweeping and owners.has(giver) and not @holds(tract, giver) { continue }
        @flags.push(Warning { row, tract, signer: giver })
      } else if named.size > 1 and not signers(event)[at].is_spouse and not owners.has(giver) {
        if pool == whole { continue }
        @flags.push(Warning {
          row,
          tract,
          signer: giver,
          cites: @rows_sold(tract, [giver], [giver]),
        })
      }
    }

    @pass_claims(event, tract, living)
    if @is_flagged(row, tract) {
      for person in receivers(event) { @claims.push(Promise { person, tract, row }) }
    }

    if not pool.is_zero() {
      @pass_shares(row, event, tract, living, if is_short { pool } else { stated })
    }
  }

  giver = Int(event.giver)
  if event.kind is :death | :inheritance and not @is_dead(giver) { @death_rows[giver] = row }
}

fn Model.rows_sold(self, tract: Int, givers: [Int], named: [Int]) -> List<Int> {
  sold = @sales.filter(sale => {
    sale.tract == tract and givers.has(sale.giver) and not named.has(sale.receiver)
  })

  Set.of(sold.map(sale => sale.row)).keys()
}

// Each part is first cut into six for each part of the pool, so that nothing needs dividing.
fn Model.pass_shares(edit self, row: Int, event: Event, tract: Int, givers: [Int], passed: Nat) {
  pool = @count(tract, givers)
  var after = @parts[tract].map(count => count.mul(pool).mul(number(6)))
  for giver in givers.filter(giver => @holds(tract, giver)) {
    given = @parts[tract][giver].mul(passed)
    after[giver] =
      after[giver].checked_sub(given.mul(number(6))) else panic("{giver} gave too much")
    for at, person in receivers(event) {
      sixths = if at == 0 { event.split.sixths } else { 6 - event.split.sixths }
      after[Int(person)] = after[Int(person)].add(given.mul(number(sixths)))
      @sales.push(Sale { row, tract, giver, receiver: Int(person) })
    }
  }

  var common = number(0)
  for count in after { common = common.gcd(count) }
  @parts[tract] = after.map(count => divided(count, common))
}

fn divided(count: Nat, divisor: Nat) -> Nat {
  count.div_rem(divisor)?.quotient else panic("the divisor is zero")
}

fn receivers(event: Event) -> List<Person> {
  if event.split is :sole { [event.receiver] } else { [event.receiver, next(event.receiver)] }
}

// Whom a row names as givers, and as receivers.
pub fn sides(event: Event) -> List<List<Person>> {
  givers = signers(event).map(signer => signer.person)
  if event.kind is :death { [givers] } else { [givers, receivers(event)] }
}

// The rows that show the death of someone who's a receiver in no row.
pub fn unmatched_deaths(history: [Event]) -> List<Int> {
  named = history.filter(event => event.kind is not :death).flat_map(event => receivers(event))
  List
    .filled_by(history.size, row => row)
    .filter(row => history[row].kind is :death | :inheritance and not named.has(history[row].giver))
}

fn Model.pass_claims(edit self, event: Event, tract: Int, givers: [Int]) {
  passed = @claims.filter(promise => givers.has(Int(promise.person)) and promise.tract == tract)
  if event.amount is :entire | :too_much { @claims.retain(promise => not passed.has(promise)) }
  for person in receivers(event) {
    for promise in passed { @claims.push_unique(Promise { ..promise, person }) }
  }
}
