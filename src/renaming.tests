import ./helpers { death, deed }

const ann_to_nan = Rename { from: "Ann Hale", to: "Nan" }

fn as_giver(giver: Str) -> Text { ann_to_nan.retyped(deed(giver, "Eve")).giver }

fn as_receivers(receivers: Str) -> Text { ann_to_nan.retyped(deed("Eve", receivers)).receivers }

test as_giver {
  "Ann Hale"                      => "Nan"
  " ANN \u{a0}hale ,"             => " Nan ,"
  "Bob;Ann Hale  (SPOUSE) ,, Cy"  => "Bob;Nan  (SPOUSE) ,, Cy"
  "Zoë (spouse), Ann Hale"        => "Zoë (spouse), Nan"
  "Ann Hale(spouse), Bob"         => "Nan(spouse), Bob"
  "Ann Hale (spouse)"             => "Ann Hale (spouse)"
  "Ann,  Joann  Hale, Ann Hale 2" => "Ann,  Joann  Hale, Ann Hale 2"
}

test as_receivers {
  "ann hale"                       => "Nan"
  ";Bob  1/4 ; Ann  Hale\t2/4, Cy" => ";Bob  1/4 ; Nan\t2/4, Cy"
  "Ann Hale Jr. 1/3, Ann Hale"     => "Ann Hale Jr. 1/3, Nan"
  "Ann Hale (spouse), Bob"         => "Ann Hale (spouse), Bob"
}

test "a row may have the name on both sides, and its other fields stay" {
  name = "Ann Hale"
  row = Entry { ..deed(name, "Bob, {name}"), reference: name, parcels: name, note: name }
  expect ann_to_nan.retyped(row) == Entry { ..row, giver: "Nan", receivers: "Bob, Nan" }
}

test "what's left in a death's hidden receivers stays" {
  row = Entry { ..death("Ann Hale"), receivers: "Ann Hale" }
  expect ann_to_nan.retyped(row) == Entry { ..row, giver: "Nan" }
}
