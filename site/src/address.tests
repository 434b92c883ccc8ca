import random
import test_tabs { BrowserTab, css }
import ./helpers { lurch, open_page, read, run_months, settle }

with test_tabs

test "a copied link opens a friend's page at the same office" {
  tab = open_page("/")
  run_months(tab, lurch)
  tab.click("Copy a link to this year")
  expect tab.is_visible("Link copied.")
  expect tab.copied()?.ends_with("/?year=oooonn#office") == true

  friend = open_page("/?year=oooonn#office", browser: "friend")
  expect read(friend, ".desk .figure") == ["5 days", "86 days", "35 days"]
  expect friend.bounding_box(css("#office")).y.abs() < 100.0
}

test "the year outlasts a reload, and so does starting over" {
  tab = open_page("/")
  run_months(tab, [:newest, :easiest])
  tab.reload()
  expect tab.is_visible("Who goes first in May?")
  tab.click("Start over")
  tab.reload()
  expect tab.is_visible("Who goes first in March?")
}

test "running a month doesn't move the page, and going back to the story doesn't undo it" {
  tab = open_page("/")
  tab.click("run the office yourself")
  before = tab.bounding_box("Newest first")
  tab.click("Newest first")
  settle()
  expect tab.bounding_box("Newest first") == before
  tab.back()
  expect tab.is_visible("Who goes first in April?")
  expect tab.address() == "/?year=n"
}

test "running a month leaves the rest of the address alone, so it still opens at the office" {
  tab = open_page("/?lang=cy&year=ne#office")
  tab.scroll_by(css(".desk"), 0.0, 120.0)
  before = tab.bounding_box("Oldest first")
  tab.click("Oldest first")
  settle()
  expect tab.address() == "/?year=neo&lang=cy#office"
  expect tab.bounding_box("Oldest first") == before and tab.is_focused("Oldest first")

  friend = open_page(tab.address(), browser: "friend")
  expect friend.bounding_box(css("#office")).y.abs() < 100.0
}

test "the promise outlasts starting over, Undo and a reload, and goes in the copied link" {
  tab = open_page("/?year=ooo")
  tab.click("14 days")
  tab.click("Start over")
  expect tab.is_checked("14 days") and tab.address() == "/?year=&promise=14"
  tab.click("Undo")
  expect tab.is_checked("14 days") and tab.address() == "/?year=ooo&promise=14"
  tab.reload()
  expect tab.is_checked("14 days")
  tab.click("Copy a link to this year")
  expect tab.copied()?.ends_with("/?year=ooo&promise=14#office") == true
}

test "a promise that isn't one of the four means 30 days" {
  tab = open_page("/?year=ooo&promise={each("45", "soon", "", "30")}")
  expect tab.is_checked("30 days") and read(tab, ".promise .amount")[0] == "33%"
  expect tab.address() == "/?year=ooo"
}

test "going back to 30 days takes just the promise out of the address" {
  tab = open_page("/?promise=90&lang=cy&year=ne#office")
  tab.click("60 days")
  expect tab.address() == "/?year=ne&promise=60&lang=cy#office"
  tab.click("30 days")
  expect tab.address() == "/?year=ne&lang=cy#office"
}

test "an address with odd parts still keeps the promise" {
  tab = open_page("/?year=ne&promise=60&{each(`from=a\b`, "next=/a?b", "q=%26promise%3D30")}")
  tab.click("30 days")
  tab.reload()
  expect tab.is_checked("30 days") and tab.is_visible("Who goes first in May?")
}

test "Back doesn't undo a promise, and a promise doesn't forget the erased year" {
  tab = open_page("/?year=ne")
  tab.click("run the office yourself")
  tab.click("Start over")
  tab.click("90 days")
  tab.back()
  tab.click("Undo")
  expect tab.is_checked("90 days") and tab.address() == "/?year=ne&promise=90"
}

// Returns the copied link's path, query and fragment.
fn copy_address(tab: BrowserTab) -> Text {
  tab.click("Copy a link to this year")
  link = tab.copied() else panic("nothing was copied")
  "/?{link.cut('?').1 else panic("a link has a query")}"
}

test "the followed month outlasts a reload, and goes in the copied link" {
  set_time_limit(2m)
  tab = open_page("/?year=eeeeoooooo")
  tab.type("Follow applicants from", "May")
  expect tab.address() == "/?year=eeeeoooooo&follow=may"
  link = copy_address(tab)
  expect link == "/?year=eeeeoooooo&follow=may#office"

  tab.reload()
  for opened in [tab, open_page(link, browser: "friend")] {
    expect read(opened, ".breakdown tbody tr")[3] == "All 20 16 4 0 80% 20 days 2 days"
    expect read(opened, ".rival .measure-eventual dt") == List.filled(4, Text("May’s share"))
    expect read(opened, ".desk [aria-selected=true] .name") == ["The headline"]
  }
}

test "a link can follow a month that's yet to come, and starting over and Undo leave it alone" {
  set_time_limit(2m)
  tab = open_page("/?year=ooo&promise=14&follow=june")
  expect read(tab, ".breakdown td.column-share")[3] == "too early to say"
  for (button, address) in [
    ("Start over", "/?year=&promise=14&follow=june"),
    ("Undo", "/?year=ooo&promise=14&follow=june"),
    ("30 days", "/?year=ooo&follow=june"),
  ] {
    tab.click(button)
    expect tab.value("Follow applicants from") == "june" and tab.address() == address
  }
}

test "anything but a month's full name in lower case picks none, and leaves the address" {
  set_time_limit(2m)
  tab = open_page("/?year=eeeeoooooo&follow={each("May", "5", "", "sep")}")
  expect tab.value("Follow applicants from") == "april"
  expect read(tab, ".breakdown tbody tr")[3].starts_with("All 31 ")
  expect tab.address() == "/?year=eeeeoooooo"
  expect copy_address(tab) == "/?year=eeeeoooooo#office"
}

test "picking a month keeps the rest of the address and the page still, and Back doesn't undo it" {
  set_time_limit(2m)
  tab = open_page("/?lang=cy&year=ne", window: (each(1280, 390), 800), is_still: true)
  tab.click("run the office yourself")
  tab.focus("Follow applicants from")
  before = tab.bounding_box(css(".desk .plot"))
  tab.type("Follow applicants from", "January")
  expect tab.address() == "/?year=ne&follow=january&lang=cy#office"
  expect tab.is_focused("Follow applicants from")

  // On a phone the words above the bars wrap, and the browser makes up for that in whole pixels.
  expect (tab.bounding_box(css(".desk .plot")).y - before.y).abs() < 1.0
  tab.back()
  expect tab.value("Follow applicants from") == "january"
  expect tab.address() == "/?year=ne&follow=january&lang=cy"
}

test "an odd address loses a follow that's no month, and keeps its other parts" {
  set_time_limit(2m)
  (rest, kept) = each(
    (`from=a\b#c\d`, "&from=a%5Cb#c%5Cd"),
    ("next=/a?b&following=may", "&next=/a?b&following=may"),
    ("q=%26follow%3D#a?follow=5", "&q=%26follow%3D#a?follow=5"),
    ("follow=may&%66ollow=june&&follow", ""),
  )
  tab = open_page("/?follow=May&year=ne&{rest}")
  expect tab.address() == "/?year=ne{kept}"
}

test "an address that only follows a month stays as it is, and has no year to copy" {
  tab = open_page("/?follow=december")
  expect tab.address() == "/?follow=december"
  expect read(tab, ".desk .figure") == ["3 days", "no one to count", "too early to say"]
  expect read(tab, ".rival .measure-eventual .name")
    == List.filled(3, Text("December’s applicants"))
  expect read(tab, ".rival .measure-eventual .figure") == List.filled(3, Text("too early to say"))
  expect tab.has_text(css(".yours"), "You haven’t run August yet.")
  expect tab.is_disabled("Copy a link to this year")
}

test "a repeated parameter's first value counts, and the link has only the reader's choices" {
  tab = open_page("/?year=ne&follow=may&follow=june&promise=60&promise=14&x=1#portal")
  expect tab.value("Follow applicants from") == "may" and tab.is_checked("60 days")
  tab.click("Oldest first")
  expect tab.address() == "/?year=neo&promise=60&follow=may&x=1#portal"
  expect copy_address(tab) == "/?year=neo&promise=60&follow=may#office"
}

test "a link that's damaged, and ends a sentence, keeps the months before the damage" {
  tab = open_page("/?year=ne).o&follow=may.")
  expect tab.is_visible("Who goes first in May?")
  expect tab.value("Follow applicants from") == "april"
  expect tab.address() == "/?year=ne"
}

// All that depends on the reader's choices, apart from the measure and the slider, which only
// change how it's looked at.
fn figures(tab: BrowserTab) -> List<Text> {
  read(tab, ".desk .readout, .desk .verdict, .checklist, .promise, .rivals, #portal")
}

const buttons: List<Text> = [
  "Easiest first", "Same to year’s end", "Undo", "Start over", "14 days", "30 days", "90 days",
]

// A session takes seconds in a browser, so this draws a few from seeds, and takes no parameters.
test "whatever the reader has done, their address and their link show a friend the same figures" {
  set_time_limit(2m)
  var rng = random.new(each(1, 2, 3))
  tab = open_page("/?year=ne")
  friend = open_page("/", browser: "friend")
  tab.click("run the office yourself")
  for round in 0..4 {
    if rng.below(3) > 0 {
      tab.type("Follow applicants from", Month.all[rng.below(12)].label)
    }

    for _ in 0..2 {
      button = buttons[rng.below(buttons.size)]
      if tab.is_enabled(button) { tab.click(button) }
    }

    if round == 2 { tab.back() }
    settle()
    var addresses: List<Text> = [tab.address()]
    if tab.is_enabled("Copy a link to this year") { addresses.push(copy_address(tab)) }
    for address in addresses {
      friend.visit("/?elsewhere")  // A change of fragment alone wouldn't load the page again.
      friend.visit(address)
      expect figures(friend) == figures(tab)
    }
  }
}
