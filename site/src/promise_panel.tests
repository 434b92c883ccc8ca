import test_tabs { BrowserTab, css }
import ./helpers { open_page, read }

with test_tabs

// The reported share, the followed month's, and how many of those waiting are late.
fn shares(tab: BrowserTab) -> List<Text> { read(tab, ".promise .amount") }

test "the promise starts at 30 days, in an office where nobody is waiting" {
  tab = open_page("/")
  expect tab.is_checked("30 days")
  expect read(tab, ".promise dt") == ["Reported share", "February’s share", "Already late"]
  expect shares(tab) == ["100%", "100%", "nobody is waiting"]
}

test "the desk gives both shares, and how many of those waiting are late" {
  set_time_limit(2m)
  (query, month, expected) = each(
    ("year=nnnnnn", "April", ["100%", "41%", "36 of the 36 waiting"]),
    ("year=eeeeee", "May", ["78%", "80%", "10 of the 12 waiting"]),
    ("year=ooo", "May", ["33%", "between 0% and 95%", "11 of the 30 waiting"]),
    ("year=ooo", "June", ["33%", "too early to say", "11 of the 30 waiting"]),
    ("year=oooooo&promise=60", "May", ["7%", "75%", "none of the 27 waiting"]),
  )
  tab = open_page("/?{query}")
  tab.type("Follow applicants from", month)
  expect shares(tab) == expected.map(words => Text(words))
}

test "a shorter promise changes the shares, and nothing that the clerk did" {
  tab = open_page("/?year=ooo")
  tab.type("Follow applicants from", "May")
  old_parts = ".desk .figure, .desk .ledger, .desk .verdict, .checklist"
  before = read(tab, old_parts)
  tab.click("14 days")
  expect shares(tab)[..2] == ["0%", "between 0% and 35%"]
  expect read(tab, old_parts) == before and before.has("34 days")
}

test "the arrow keys choose a promise, and keep the focus" {
  tab = open_page("/?year=ooo#office")
  tab.press_in("30 days", "right")
  expect tab.is_checked("60 days") and tab.is_focused("60 days")
  expect tab.address() == "/?year=ooo&promise=60#office"
}

test "the small print gives the promise's rules" {
  tab = open_page("/")
  for rule in [
    "still open at the promised age or older",
    "among the cases that the headline counts",
    "Percentages are rounded down, but the top of a range up.",
  ] {
    expect tab.has_text(css("footer"), rule)
  }
}
