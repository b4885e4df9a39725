fn date(text: Str) -> Date { Date.parse(text) else panic("{text} isn't a date") }

test "a date may stop at the year or the month" {
  text = each("1903", "1903-05", "1903-05-14", "1904-02-29")
  expect "{date(text)}" == text
}

test "a date that isn't on the calendar is refused" {
  text = each("", "03", "19030", "1903-13", "1903-00", "1900-02-29", "1903-5-4-3", "5/14/1903")
  expect Date.parse(text) is none
}

test "one date is before another only if every day that it could mean is" {
  ordered = ["1902-12-31", "1903-01", "1903-2-1", "1903-02-02", "1904"].map(text => date(text))
  for i, first in ordered {
    for j, second in ordered { expect first.is_before(second) == (i < j) }
  }

  (vague, exact) = each(("1903", "1903-05"), ("1903", "1903-05-14"), ("1903-05", "1903-05-14"))
  expect not date(vague).is_before(date(exact)) and not date(exact).is_before(date(vague))
}
