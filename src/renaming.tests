import ./helpers { death, deed, examined, root }

const ann_to_nan = Rename { from: "Ann Hale", to: "Nan" }

fn as_giver(giver: Str) -> Text { ann_to_nan.retyped(deed(giver, "Eve")).giver }

fn as_receivers(receivers: Str) -> Text { ann_to_nan.retyped(deed("Eve", receivers)).receivers }

test as_giver {
  "Ann Hale"                      => "Nan"
  " ANN \u{a0}hale ,"             => " Nan ,"
  "Bob;Ann Hale  (SPOUSE) ,, Cy"  => "Bob;Nan  (SPOUSE) ,, Cy"
  "Zoë (spouse), Ann Hale"        => "Zoë (spouse), Nan"
  "Ann Hale(spouse), Bob"         => "Nan(spouse), Bob"
  "Ann Hale (spouse)"             => "Ann Hale (spouse)"
  "Ann,  Joann  Hale, Ann Hale 2" => "Ann,  Joann  Hale, Ann Hale 2"
}

test as_receivers {
  "ann hale"                       => "Nan"
  ";Bob  1/4 ; Ann  Hale\t2/4, Cy" => ";Bob  1/4 ; Nan\t2/4, Cy"
  "Ann Hale Jr. 1/3, Ann Hale"     => "Ann Hale Jr. 1/3, Nan"
  "Ann Hale (spouse), Bob"         => "Ann Hale (spouse), Bob"
}

test "a row may have the name on both sides, and its other fields stay" {
  name = "Ann Hale"
  row = Entry { ..deed(name, "Bob, {name}"), reference: name, parcels: name, note: name }
  expect ann_to_nan.retyped(row) == Entry { ..row, giver: "Nan", receivers: "Bob, Nan" }
}

test "what's left in a death's hidden receivers stays" {
  row = Entry { ..death("Ann Hale"), receivers: "Ann Hale" }
  expect ann_to_nan.retyped(row) == Entry { ..row, giver: "Nan" }
}

test "a row counts once if it has the whole name as a giver or a receiver" {
  title = examined([
    root("Ann Hale 1/2, Joann, Farmers Bank and Trust"),
    deed("ann  hale", "Bob, ANN HALE"),
    deed("Bob, Ann Hale (spouse)", "Cy"),
    Entry { ..death("Cy"), receivers: "Ann Hale, Zed" },
  ])
  (name, count) = each(
    (" ann \u{a0}HALE ", 3),
    ("Cy", 2),
    ("The State", 1),
    ("Ann", 0),
    ("Zed", 0),
    ("North", 0),
    ("", 0),
  )
  expect row_count(name, title) == count
  if count == 0 {
    expect Rename.of(name, "Nan", title) fails Refusal { field: :old_name, .. }
  } else {
    expect Rename.of(name, "Nan", title).to == "Nan"
  }
}

test "both names are read as a row's are" {
  rename = Rename.of("ann  hale", " Nan  Boyd, ", examined([root("Ann Hale")]))
  expect rename == Rename { from: "Ann Hale", to: "Nan Boyd" }
}

test "a new name is refused wherever a lone giver would be" {
  new_name = each("", " ", "Bob, Cy", "Bob; Cy", "Bob and Cy", "Bob 1/2", "Jr.", "7", "Bob\x1b[2J")
  expect Rename.of("Ann", new_name, examined([root("Ann")])) fails Refusal { field: :new_name, .. }
}

test "a new name may have the word and if a saved row has that name" {
  title = examined([root("Ann, farmers bank and trust")])
  name = each("Ann", "farmers bank and trust")
  expect Rename.of(name, "Farmers Bank and Trust", title).to == "Farmers Bank and Trust"
}
