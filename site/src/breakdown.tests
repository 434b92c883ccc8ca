import test_tabs { BrowserTab }
import ./helpers { open_at, read, settle }

with test_tabs

fn rows(tab: BrowserTab) -> List<Text> { read(tab, ".breakdown tbody tr") }

test "a month's share is one figure while its late cases are still open" {
  tab = open_at("year=nnnnnn")
  expect read(tab, ".breakdown th")
    == ["Kind", "Applied", "In time", "Late", "Can’t tell yet", "Share", "Eventual wait"]
  expect rows(tab)[3] == "All 31 13 18 0 41% at least 79 days"
}

test "the tangled cases pay for the easiest first, and only their wait is unfinished" {
  tab = open_at("year=eeeeee")
  tab.type("Follow applicants from", "May")
  expect read(tab, ".breakdown .kicker") == ["May’s applicants, by kind of case"]
  expect rows(tab) == [
    "Simple 10 10 0 0 100% 1 day",
    "Routine 6 6 0 0 100% 8 days",
    "Tangled 4 0 4 0 0% at least 107 days",
    "All 20 16 4 0 80% at least 24 days",
  ]
}

test "a range becomes one figure a month later, and Undo brings it back" {
  tab = open_at("year=nn")
  ranges = rows(tab)
  expect ranges[2..] == [
    "Tangled 5 3 1 1 between 60% and 80% at least 14 days",
    "All 31 12 2 17 between 38% and 94% at least 9 days",
  ]
  tab.click("Newest first")
  settle()
  expect read(tab, ".promise .amount")[1] == "41%" and rows(tab)[3].contains(" 0 41% ")
  tab.click("Undo")
  settle()
  expect read(tab, ".promise .amount")[1] == "between 38% and 94%" and rows(tab) == ranges
}
