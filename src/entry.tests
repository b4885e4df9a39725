import ./helpers { of }

const deed = Entry {
  date: "1903",
  reference: "Book 1 p. 2",
  giver: "Ann",
  receivers: "Bob",
  parcels: "North",
}

fn grant(entry: Entry) -> Grant { entry.read().grant else panic("it has no grant") }

fn portions(receivers: Str) -> Text {
  grant(Entry { ..deed, receivers }).receivers.list.map(one => "{one.name}={one.portion}").join(" ")
}

test portions {
  "Bob"                          => "Bob=1"
  " Bob  Hale ,Cy; Di,"          => "Bob Hale=1/3 Cy=1/3 Di=1/3"
  "Mary 1/3, Bob, Cy, Di, Ed"    => "Mary=1/3 Bob=1/6 Cy=1/6 Di=1/6 Ed=1/6"
  "Bob Jr. 3/4, Trust No. 2 1/4" => "Bob Jr.=3/4 Trust No. 2=1/4"
}

test "receivers that can't be what the examiner meant are refused" {
  receivers = each(
    "",
    "Bob, bob",
    "Bob 1/2",
    "Bob 2/3, Cy 2/3",
    "Bob 1/1, Cy",
    "Bob 0/2, Cy",
    "Bob 1/0",
    "Bob 50%, Cy",
    "Bob 0.5, Cy",
    "Bob ½, Cy",
    "Bob (1/4), Cy",
    "1/4 Bob, Cy",
    "Bob, 1/4",
    "Bob 1/2,560, Cy",
    "Bob 1 / 4, Cy",
    "Bob 25 %, Cy",
    "Bob Hale, Jr.",
    "First National Bank, N.A.",
    "Redbud Oil, Co.",
    "Bob Hale, et ux.",
    "Bob Hale, Esq.",
    "Ann Hale, his wife",
    "Bob\x1b[2J",
  )
  expect Entry { ..deed, receivers }.read() fails Problem { field: :receivers, .. }
}

test "a refusal says what's wrong with the portions" {
  (receivers, message) = each(
    ("Bob 1/2", "The portions total 1/2, and have to total 1."),
    ("Bob 2/3, Cy 2/3, Di", "The portions total 4/3, and have to total 1."),
    ("Bob 1/1, Cy", "That leaves nothing for Cy."),
  )
  expect portions(receivers) fails Problem { field: :receivers, message: said } and said == message
}

test "a share is all, a fraction, or a fraction of a fraction" {
  (share, expected) = each(("All", "1"), ("2/4", "1/2"), ("1/2 of 1/3", "1/6"), ("5/4", "5/4"))
  expect grant(Entry { ..deed, share }).share == Share { fraction: of(expected), basis: :own_share }
}

test "each other field is checked" {
  expect Entry { ..deed, date: "May" }.read() fails Problem { field: :date, .. }
  expect Entry { ..deed, reference: " " }.read() fails Problem { field: :reference, .. }
  for giver in ["", "Ann 1/2"] {
    expect Entry { ..deed, giver }.read() fails Problem { field: :giver, .. }
  }

  for parcels in ["", "North, north", "North, all"] {
    expect Entry { ..deed, parcels }.read() fails Problem { field: :parcels, .. }
  }

  for share in ["", "0", "half", "1/2 of"] {
    expect Entry { ..deed, share }.read() fails Problem { field: :share, .. }
  }
}

test "only a deed can have several givers" {
  several = Entry { ..deed, giver: " Ann  Hale,Al; Cy, " }
  expect several.read().givers.names() == ["Ann Hale", "Al", "Cy"]
  expect Entry {
    ..several,
    kind: each(Kind.root, Kind.death, Kind.inheritance),
  }.read() fails Problem { field: :giver, .. }
}

test "each signer is checked as a lone giver is, and none is named twice" {
  giver = each(
    "Ann, ann",
    "Ann 1/2, Bob",
    "Ann, Bob 50%",
    "Ann, 7",
    "John Hale, Jr.",
    ",",
    "Ann, Ann (spouse)",
    "Ann, Jr. (spouse)",
    "Ann, Tom, (spouse)",
    "Ann (spouse), Bob (spouse)",
  )
  expect Entry { ..deed, giver }.read() fails Problem { field: :giver, .. }
}

test "the mark of a spouse is no part of a signer's name, but is part of a lone giver's" {
  giver = each("Zoë (spouse), Ann", "Zoë  (SPOUSE) ;Ann", "Zoë(Spouse), Ann")
  expect Entry { ..deed, giver }.read().givers.list
    == [Giver { name: "Zoë", is_spouse: true }, Giver { name: "Ann" }]
  expect Entry { ..deed, giver: "Mary (spouse)," }.read().givers == Givers.one("Mary (spouse)")
}

test "a root of title names its parcels, and its share is of the whole" {
  root = Entry { ..deed, kind: :root, parcels: "NW 1/4, Creek" }
  expect grant(root).parcels == :named(["NW 1/4", "Creek"]) and grant(root).share.basis is :whole
  expect Entry { ..root, parcels: "all" }.read() fails Problem { field: :parcels, .. }
}

test "a death needs no receivers" {
  expect Entry { ..deed, kind: :death, receivers: "" }.read().grant is none
}

test "portions that are accepted total one" (stated: List<(u8, u8)?>) {
  var items = List<Text>()
  for at, portion in stated {
    items.push(if portion is some((top, bottom)) { "P{at} {top}/{bottom}" } else { "P{at}" })
  }

  receivers = read_receivers(items.join(", ")) catch _ { return }
  expect fraction.total(receivers.list.map(receiver => receiver.portion)) == of("1")
}

type Denominator = Int where 2 <= it <= 99_999

test "however a fraction is written in figures, it's read exactly or refused" (
  bottom: Denominator,
) {
  for slash in ["/", "\\", "\u{2044}", "\u{2215}", "\u{ff0f}"] {
    for bar in ["{slash}", " {slash}", "{slash} ", " {slash} "] {
      for below in ["{bottom}", bottom.with_commas()] {
        typed = "Mary 1{bar}{below}, Ann"
        read_as = portions(typed) catch _ { continue }
        expect (typed, read_as) == (typed, "Mary=1/{bottom} Ann={bottom - 1}/{bottom}")
      }
    }
  }
}

test "a percentage or a decimal is refused" (number: u16) {
  for portion in ["{number}%", "{number} %", "0.{number}", "0,{number}", "1,{number} %"] {
    expect portions("Mary {portion}, Ann") fails Problem { field: :receivers, .. }
  }
}

test "a name can have figures or slashes that aren't a portion" {
  name = each("Trust No. 2", "3M Co", "Ann a/k/a Annie", "Hale Trust u/a/d 1990", "?", "山田")
  expect portions("{name} 1/4, Bob") == "{name}=1/4 Bob=3/4"
}
