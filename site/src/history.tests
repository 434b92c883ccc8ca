import test_tabs { BrowserTab, css, role }
import ./helpers { lurch, open_page, read, run_months, settle }

with test_tabs

test "each line follows its own measure, and the eventual wait's stops where it isn't known" {
  tab = open_page("/")
  run_months(tab, lurch)
  expect tab.attribute(css(".trend .measure-headline path"), "d")
    == "M 0 -4 L 1 -3 L 2 -7 L 3 -18 L 4 -34 L 5 -48 L 6 -8 L 7 -5"
  expect tab.attribute(css(".trend .measure-open_age path"), "d")
    == "M 2 -7 L 3 -13 L 4 -24 L 5 -30 L 6 -56 L 7 -86"
  expect tab.attribute(css(".trend .measure-eventual path"), "d")
    == "M 0 -4 L 1 -3 L 2 -10 L 3 -35 M 7 -5"
  expect tab.count(css(".trend .line .floor")) == 3
  expect read(tab, ".trend .month.flagged b") == ["Jul", "Aug"]
}

test "nothing in a first come, first served year is called misleading" {
  tab = open_page("/")
  run_months(tab, List.filled(9, office.Order.oldest))
  tab.click("Open the office’s books")
  expect not tab.has_text(css("#office"), "Misleading")
  tab.click("Newest first")
  settle()
  expect tab.has_text(css("#office"), "Misleading")
  expect read(tab, ".history tbody .stamp")[11] == "Misleading improvement"
}

test "the books balance, and a floor becomes a final wait when the last case closes" {
  tab = open_page("/")
  run_months(tab, lurch)
  tab.click("Open the office’s books")
  expect read(tab, ".history tbody tr") == [
    "January Oldest first 13 13 0 4 days no one to count 4 days Nothing to compare yet 100% 100%",
    "February Oldest first 27 27 0 3 days no one to count 3 days Headline down 100% 100%",
    "March Oldest first 50 41 9 7 days 7 days 10 days Headline up 100% 100%",
    "April Oldest first 81 56 25 18 days 13 days 35 days Worse on both counts 100% 35%",
    "May Oldest first 101 71 30 34 days 24 days at least 85 days Worse on both counts 33% 0%",
    "June Oldest first 115 87 28 48 days 30 days at least 76 days Worse on both counts 0% 0%",
    "July Newest first 129 99 30 8 days 56 days at least 14 days Misleading improvement 91% 78%",
    "August Newest first 143 113 30 5 days 86 days 5 days Misleading improvement 100% 100%",
  ]

  tab.click("Oldest first")
  settle()
  expect read(tab, ".history tbody tr")[4]
    == "May Oldest first 101 71 30 34 days 24 days 94 days Worse on both counts 33% 0%"
}

test "a dot that covers another gives both of their figures, by name" {
  tab = open_page("/?year=ooneoo")
  tab.hover(css(".trend .plot"))  // Scrolling hides a tip, so that's done first.
  settle()
  for (month, figures) in [
    ("June", "Headline: 39 days Age of open cases: 47 days Eventual wait: 39 days"),
    ("July", "Headline: 87 days Age of open cases: 33 days Eventual wait: at least 46 days"),
    ("January", "Headline: 4 days Age of open cases: no one to count Eventual wait: 4 days"),
  ] {
    tab.hover(css(".trend .measure-eventual .dot[data-tip^={month}]"))
    expect tab.texts(role(:tooltip)) == ["{month} {figures}"]
  }
}

fn reported_shares(tab: BrowserTab) -> List<Text> { read(tab, ".history td.column-reported_share") }
fn own_shares(tab: BrowserTab) -> List<Text> { read(tab, ".history td.column-own_share") }

test "the books give a reported share as it was, and a month's own as it's known today" {
  tab = open_page("/?year=oooooo&promise=60")
  tab.click("Open the office’s books")
  expect read(tab, ".history th") == [
    "End of", "Order", "Received", "Closed", "Open", "Headline", "Age of open cases",
    "Eventual wait", "Verdict", "Reported share", "Month’s share",
  ]
  expect reported_shares(tab)[6..] == ["66%", "7%"]
  expect own_shares(tab)[4] == "75%"
}

test "a range in the books becomes one figure, and Undo brings it back" {
  tab = open_page("/?year=nn")
  tab.click("Open the office’s books")
  tab.click("Newest first")
  settle()
  expect own_shares(tab)[3] == "41%"
  tab.click("Undo")
  settle()
  expect own_shares(tab)[3] == "between 38% and 94%"
}

test "a promise that's always reported as kept changes no stamp, and the year can end on a range" {
  tab = open_page("/?year=oooooooooo&promise=90")
  tab.click("Open the office’s books")
  expect reported_shares(tab) == List.filled(12, Text("100%"))
  expect own_shares(tab)[10..] == ["between 38% and 100%", "between 0% and 100%"]

  usual = open_page("/?year=oooooooooo")
  usual.click("Open the office’s books")
  expect read(tab, ".stamp") == read(usual, ".stamp")
}

test "on a tablet, the books' last column is whole" {
  set_time_limit(2m)
  tab = open_page(
    "/?year=ooooeenneo&promise=14",
    window: (each(810, 820), 800),
    pointer: :finger,
    is_still: true,
  )
  tab.click("Open the office’s books")
  expect (own_shares(tab)[2], own_shares(tab)[11]) == ("78%", "between 0% and 39%")
  expect not tab.overflows_horizontally(css(".history :is(.data-table, td)"))
}
