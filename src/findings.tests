import ./entry { Entry }
import ./helpers { death, deed, examined, root, will }
import ./model { Events, Model, Person }

fn described(entries: [Entry]) -> List<Text> {
  title = examined(entries)
  of(title).map(finding => "#{finding.row + 1} {finding.with_place(title)}")
}

fn giving(share: Str, entry: Entry) -> Entry { Entry { ..entry, share, basis: :whole } }

test "a sound title has no findings" {
  expect described([root("Ann"), deed("Ann", "Bob"), will("Bob", "Cy, Di")]) == []
}

test "a share that's sold twice names the earlier sale" {
  sale = Entry { ..giving("2/3", deed("Ann", "Bob")), rights: :minerals }
  expect described([root("Ann"), sale, giving("1/2", deed("Ann", "Cy"))]) == [
    "#3 North minerals. Sold twice: Ann gives 1/2 of the whole, but had only 1/3 left after #2. Only that passes.",
  ]
}

test "each other kind of flag has its own words" {
  (entry, text) = each(
    (deed("Ann", "Di"), "Sold twice: Ann had nothing left after #2. Nothing passes."),
    (will("Ann", "Di"), "Given twice: Ann had nothing left after #2. Nothing passes."),
    (
      giving("3/4", deed("Bob", "Di")),
      "More than held: Bob gives 3/4 of the whole, but held only 1/2. Only that passes.",
    ),
    (deed("Ed", "Di"), "Break in the chain: no earlier document gives Ed a share. Nothing passes."),
    (deed("Flo", "Di"), "Break in the chain: Flo had died, according to #3. Nothing passes."),
    (
      root("Di"),
      "Granted twice: this root gives the whole, but nothing was left after #1. Nothing passes.",
    ),
  )
  expect described([root("Ann, Bob"), deed("Ann", "Cy"), death("Flo"), entry]) == [
    "#3 Break in the chain: no document gives Flo anything. Check the spelling.",
    "#4 North surface and minerals. {text}",
  ]
}

test "a root can't give more than the whole" {
  expect described([giving("3/2", root("Ann"))]) == [
    "#1 North surface and minerals. More than the whole: this root gives 3/2. Only the whole passes.",
  ]
}

test "unresolved shares are findings until a document passes them on" {
  start = [Entry { ..root("Ann, Bob"), rights: :surface }, death("Ann")]
  expect described(start) == [
    "#1 North minerals. No root of title: no root accounts for the whole.",
    "#2 North surface. Never passed on: Ann has died, and no document passes on 1/2 of the whole.",
  ]

  expect described(start + [will("Ann", "Cy"), Entry { ..root("Cy"), rights: :minerals }]) == []
}

test "the death of someone whom only a later row names as a receiver isn't a break in the chain" {
  expect described([root("Ann"), death("bob"), will("Ann", "Bob, Cy")]) == [
    "#2 North surface and minerals. Never passed on: bob has died, and no document passes on 1/2 of the whole.",
  ]
}

test "there's a finding for just the flags and unresolved shares that the model has" (
  events: Events,
) {
  history = model.with_roots(events)
  var state = Model.new()
  for row, event in history { state.apply(row, event) }

  found = of(examined(history.map(event => model.typed(event))))
  expect found.map(finding => finding.row).is_sorted()

  // An inheritance from such a person is flagged in its chains, below.
  expect found.filter(finding => finding.chains.is_empty()).map(finding => Int(finding.row))
    == model.unmatched_deaths(history).filter(row => history[row].kind is :death)

  for tract in 0..state.parts.size {
    var flagged = List<Int>(), unresolved = List<Text>()
    for finding in found.filter(finding => finding.chains.has(tract)) {
      if finding.text.starts_with("Never passed on") or finding.text.starts_with("No root") {
        unresolved.push(wording.holder_name(finding.holder))
      } else {
        flagged.push(finding.row)
      }
    }

    expect flagged == state.flags.filter(flag => flag.tract == tract).map(flag => flag.row)

    var expected = Person.all
      .filter(person => state.is_dead(Int(person)) and state.holds(tract, Int(person)))
      .map(person => Text(person.name))
    if state.holds(tract, model.unrooted) { expected.push("No root") }
    expect unresolved.sorted() == expected.sorted()
  }
}
