import test_tabs
import ./helpers { open_page, read, run_months }

with test_tabs

test "until the reader has run a month, the notices are about the story's office" {
  tab = open_page("/")
  expect read(tab, "#portal .aside")
    == ["Both notices are true of the office in the story (end of August)."]
  expect read(tab, ".boast") == ["5 days"]
  expect read(tab, ".notice dd") == [
    "We answered 14 people in the last 30 days. They had waited 5 days on average, and 100% were answered within 30 days.",
    "We have yet to answer 30 people. So far they have waited 86 days on average, and the longest has waited 111 days. 30 of them are already late on our promise of 30 days.",
    "Everyone who applied in April has an answer, after 35 days on average. The typical wait was 35 days. Of April’s applicants, 35% were answered within 30 days. We haven’t finished with May, whose average will be at least 85 days. The typical wait will be at least 97 days. Of May’s applicants, 0% were answered within 30 days.",
  ]
}

test "the reader's notice doesn't skip a buried month for a later one that's finished" {
  tab = open_page("/")
  run_months(tab, List.filled(10, :newest))
  expect read(tab, "#portal .aside") == ["Both notices are true of your office (end of December)."]
  expect read(tab, ".boast") == ["47 days"]
  expect read(tab, ".notice dd")[1..] == [
    "We have yet to answer 24 people. So far they have waited 271 days on average, and the longest has waited 298 days. 24 of them are already late on our promise of 30 days.",
    "Everyone who applied in February has an answer, after 3 days on average. The typical wait was 3 days. Of February’s applicants, 100% were answered within 30 days. We haven’t finished with March, whose average will be at least 137 days. The typical wait was 7 days. Of March’s applicants, 52% were answered within 30 days.",
  ]
}

test "an office can report 100% while everyone in its pile is late" {
  tab = open_page("/?year=nnnnnn")
  expect read(tab, ".notice .kept") == ["100% answered within 30 days"]
  [closed, open, months] = read(tab, ".notice dd") else panic("three measures")
  expect closed.ends_with(", and 100% were answered within 30 days.")
  expect open.ends_with(". 36 of them are already late on our promise of 30 days.")
  expect months.contains("Of February’s applicants, 100% were answered within 30 days.")
  expect months.ends_with("Of March’s applicants, 52% were answered within 30 days.")
}

test "the notice gives a month's typical wait beside its average" {
  tab = open_page("/?year=eeeeoo")
  expect read(tab, ".notice dd")[2].starts_with(
    "Everyone who applied in June has an answer, after 18 days on average. "
      + "The typical wait was 3 days. "
  )
}

test "the small print says what the typical wait is" {
  points = read(open_page("/"), "footer p")
  [point] = points.filter(words => words.contains("typical wait")) else panic("one point")
  expect point.contains("the shorter of the two in the middle") and point.contains("“at least”")
}
