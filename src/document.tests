fn date(text: Str) -> Date { Date.parse(text) else panic("{text} isn't a date") }

test "a date may stop at the year or the month" {
  text = each("1903", "1903-05", "1903-05-14", "1904-02-29")
  expect "{date(text)}" == text
}

test "a date that isn't on the calendar is refused" {
  text = each("", "03", "19030", "1903-13", "1903-00", "1900-02-29", "1903-5-4-3", "5/14/1903")
  expect Date.parse(text) is none
}

test "a year alone comes before the days in it" {
  expect date("1902-12-31") < date("1903") < date("1903-01") < date("1903-01-01") < date("1903-2")
}
