const ann = Giver { name: "Ann" }
const tom = Giver { name: "Tom", is_spouse: true }

test "givers keep their order" {
  expect Givers.of([tom, ann]).names() == ["Tom", "Ann"]
  expect Givers.of([ann]) == Givers.one("Ann")
}

test "nobody is named twice, and somebody signs as an owner" {
  expect Givers.of([
    ann,
    tom,
    Giver { name: "ANN", is_spouse: each(false, true) },
  ]) fails :named_twice("ANN")
  expect Givers.of([tom]) fails :no_owner
  expect Givers.of([]) fails :no_owner
}
