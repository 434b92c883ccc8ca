import test_tabs { BrowserTab, css }
import ./helpers { open_page, read, settle }

with test_tabs

fn rows(tab: BrowserTab) -> List<Text> { read(tab, ".breakdown tbody tr") }

// Simple, Routine, Tangled and All.
fn typical_waits(tab: BrowserTab) -> List<Text> { read(tab, ".breakdown td.column-typical") }

test "a month's share is one figure while its late cases are still open" {
  tab = open_page("/?year=nnnnnn")
  expect read(tab, ".breakdown th") == [
    "Kind", "Applied", "In time", "Late", "Can’t tell yet", "Share", "Eventual wait",
    "Typical wait",
  ]
  expect rows(tab)[3] == "All 31 13 18 0 41% at least 79 days at least 126 days"
}

test "the tangled cases pay for the easiest first, and only their wait is unfinished" {
  tab = open_page("/?year=eeeeee")
  tab.type("Follow applicants from", "May")
  expect read(tab, ".breakdown .kicker") == ["May’s applicants, by kind of case"]
  expect rows(tab) == [
    "Simple 10 10 0 0 100% 1 day 1 day",
    "Routine 6 6 0 0 100% 8 days 8 days",
    "Tangled 4 0 4 0 0% at least 107 days at least 107 days",
    "All 20 16 4 0 80% at least 24 days 2 days",
  ]
}

test "a range becomes one figure a month later, and Undo brings it back" {
  tab = open_page("/?year=nn")
  ranges = rows(tab)
  expect ranges[2..] == [
    "Tangled 5 3 1 1 between 60% and 80% at least 14 days 5 days",
    "All 31 12 2 17 between 38% and 94% at least 9 days at least 6 days",
  ]
  tab.click("Newest first")
  settle()
  expect read(tab, ".promise .amount")[1] == "41%" and rows(tab)[3].contains(" 0 41% ")
  tab.click("Undo")
  settle()
  expect read(tab, ".promise .amount")[1] == "between 38% and 94%" and rows(tab) == ranges
}

test "with no orders given, the typical waits are February's" {
  tab = open_page("/")
  expect read(tab, ".breakdown .kicker") == ["February’s applicants, by kind of case"]
  expect typical_waits(tab) == ["4 days", "2 days", "5 days", "3 days"]
}

test "a few long waits raise the average and not the typical wait, which no promise changes" {
  set_time_limit(2m)
  tab = open_page("/?year=eeeeoooooo")
  expect typical_waits(tab) == ["2 days", "7 days", "94 days", "2 days"]
  expect rows(tab)[3].ends_with("% 18 days 2 days")

  // The two in the middle of May's 20 waited 2 and 4 days.
  tab.type("Follow applicants from", "May")
  expect rows(tab)[3].starts_with("All 20 ")
  expect typical_waits(tab) == ["1 day", "8 days", "86 days", "2 days"]
  tab.click("90 days")
  expect typical_waits(tab) == ["1 day", "8 days", "86 days", "2 days"]
}

test "of two in the middle who waited 2 and 50 days, the typical wait is the shorter" {
  set_time_limit(2m)
  tab = open_page("/?year=nnoooooo")
  expect typical_waits(tab) == ["48 days", "2 days", "5 days", "48 days"]
  tab.type("Follow applicants from", "March")
  expect typical_waits(tab) == ["48 days", "49 days", "5 days", "7 days"]
}

test "a month that isn't over has no typical wait yet" {
  tab = open_page("/?year=ooo")
  tab.type("Follow applicants from", "June")
  expect typical_waits(tab) == List.filled(4, Text("too early to say"))
}

test "on a phone, the typical wait has its own line under the eventual wait" {
  set_time_limit(2m)
  tab = open_page("/?year=nnnnnn")
  tab.resize(390, 800)
  eventual = tab.bounding_boxes(css(".breakdown td.column-eventual"))
  for row, typical in tab.bounding_boxes(css(".breakdown td.column-typical")) {
    expect (typical.x, typical.width) == (eventual[row].x, eventual[row].width)
    expect typical.y >= eventual[row].y + eventual[row].height
  }
}

test "on the narrowest phone, a row's counts share a line, and its figures follow under their titles" {
  set_time_limit(2m)
  tab = open_page("/?year=ooooeenneo&promise=14", window: (320, 800), is_still: true)
  tangled = ".breakdown tbody tr:nth-child(3)"
  expect read(tab, "{tangled} .column-kind") == ["Tangled"]

  var above = tab.bounding_box(css("{tangled} .column-kind"))
  for (field, count) in [("applied", "5"), ("in_time", "0"), ("late", "5"), ("undecided", "0")] {
    cell = "{tangled} .column-{field}"
    expect read(tab, cell) == [count] and tab.bounding_box(css(cell)).y == above.y
  }

  // The styles print a cell's `data-label` before it, where a test can't read it.
  for (field, title, figure) in [
    ("share", "Share", "0%"),
    ("eventual", "Eventual wait", "33 days"),
    ("typical", "Typical wait", "33 days"),
  ] {
    cell = "{tangled} .column-{field}"
    expect tab.attribute(css(cell), "data-label") == title and read(tab, cell) == [figure]
    line = tab.bounding_box(css(cell))
    expect line.x == above.x and line.y >= above.y + above.height
    above = line
  }
}

// A fraction of a pixel is enough for an ellipsis, and overflow is measured in whole ones. So the
// word has to fit a slightly narrower phone too.
test "on the narrowest phone, Tangled is whole" {
  set_time_limit(2m)
  tab = open_page(
    "/?year=ooooeenneo&promise=14",
    window: (each(320, 312), 800),
    pointer: :finger,
    is_still: true,
  )
  expect not tab.overflows_horizontally(css(".breakdown td", text: "Tangled"))
}
