import ./chain { Fault }
import ./entry { Entry }
import ./helpers { death, deed, examined, of, root, will }
import ./model { Events, Model, Person }

// Describes each chain's holdings after a row. A cross marks an estate.
fn after(row: Int, title: Title) -> List<Text> {
  title.chains.map(
    chain => title.holdings_after(row, chain)
      .map(holding => {
        name = if holding.holder is :person(name) { name } else { "?" }
        "{name}{if holding.standing is :estate(_) { "†" } else { "" }} {holding.share}"
      })
      .join(", ")
  )
}

fn present(title: Title) -> List<Text> { after(title.documents.size, title) }

fn faults(title: Title) -> List<List<(Size, Fault)>> {
  title.chains.map(chain => chain.flags.map(flag => (flag.row, flag.fault)))
}

test "surface and minerals go their own ways, and each row's holdings can be looked up" {
  title = examined([
    root("Ann"),
    Entry { ..deed("Ann", "Oil Co"), rights: :minerals, share: "1/4" },
    deed("Ann", "Bob"),
  ])

  expect after(0, title) == ["Ann 1", "Ann 1"]
  expect after(1, title) == ["Ann 1", "Ann 3/4, Oil Co 1/4"]
  expect after(2, title) == ["Bob 1", "Oil Co 1/4, Bob 3/4"]
}

test "what no root accounts for is unresolved, and a second root can't add to the whole" {
  first = Entry { ..root("Ann"), share: "2/3" }
  expect present(examined([first]))[0] == "? 1/3, Ann 2/3"

  title = examined([first, root("Bob")])
  expect present(title)[0] == "Ann 2/3, Bob 1/3" and faults(title)[0] == [(1, :given_twice([0]))]
}

test "what an inheritance leaves out stays in the estate, until another passes it on" {
  title =
    examined([root("Ann"), Entry { ..will("Ann", "Bob"), rights: :surface }, will("Ann", "Cy")])
  expect after(0, title) == ["Ann 1", "Ann 1"]
  expect after(1, title) == ["Bob 1", "Ann† 1"]
  expect after(2, title) == ["Bob 1", "Cy 1"] and faults(title) == [[], []]
}

test "a share that's left to the dead stays in their estate" {
  expect present(examined([root("Ann"), death("Bob"), will("Ann", "Bob, Cy")]))[0]
    == "Bob† 1/2, Cy 1/2"
}

test "the dead can't sign a deed" {
  title = examined([root("Ann"), death("Ann"), death("Ann"), deed("Ann", "Bob")])
  expect present(title)[0] == "Ann† 1" and faults(title)[0] == [(3, :after_death(1))]
}

test "a will of all parcels is flagged only if it finds no share in any" {
  start = [root("Ann"), Entry { ..root("Bob"), parcels: "South" }]
  expect faults(examined(start + [will("Ann", "Cy")])) == [[], [], [], []]
  expect faults(examined(start + [will("Anne", "Cy")])).all(flags => flags == [(2, :no_title)])
}

test "a share that's acquired later doesn't mend an earlier deed" {
  title = examined([root("Ann"), deed("Bob", "Cy"), will("Ann", "Bob")])
  expect present(title)[0] == "Bob 1" and faults(title)[0] == [(1, :no_title)]
}

test "case and spacing don't make another person or parcel" {
  title = examined([root("Ann Hale"), Entry { ..deed("ANN  hale", "Bob"), parcels: "north" }])
  expect title.parcels == ["North"] and present(title) == ["Bob 1", "Bob 1"]
}

test "a receiver who is spelled two ways has one share, and a parcel keeps its own spelling" {
  title = examined([root("Ann, NORTH"), deed("ann", "north")])
  expect title.parcels == ["North"] and present(title) == ["NORTH 1", "NORTH 1"]
}

test "there may be no documents, or no parcels" {
  expect examined([]).chains.is_empty()
  expect examined([will("Ann", "Bob"), death("Bob")]).chains.is_empty()
}

test "every row's holdings and flags agree with the model" (events: Events) {
  history = model.with_roots(events)
  title = examined(history.map(event => model.typed(event)))
  var expected = Model.new()
  for row, event in history {
    expected.apply(row, event)
    for tract, chain in title.chains {
      expect chain.flags.any(flag => flag.row == row) == expected.is_flagged(row, tract)

      holdings = title.holdings_after(row, chain)
      expect fraction.total(holdings.map(holding => holding.share)) == of("1")
      for at in 0..=model.unrooted {
        holder: Holder = if at == model.unrooted { :unrooted } else { :person(Person.all[at].name) }
        found = holdings.first_where(holding => holding.holder == holder)
        expect (found?.share else of("0")) == of(expected.share(tract, [at]))
        expect chain.ledger.history(holder).after(row) == of(expected.share(tract, [at]))
        if found is some(holding) and at != model.unrooted {
          expect (holding.standing is :estate(_)) == expected.is_dead(at)
        }
      }
    }
  }
}
