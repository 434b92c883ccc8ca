import test_tabs { css, open_tab }
import ./helpers { lurch, play, read, settle }

with test_tabs

test "a copied link opens a friend's page at the same office" {
  tab = play(lurch)
  tab.click("Copy a link to this year")
  expect tab.is_visible("Link copied.")
  expect tab.copied()?.ends_with("/?year=oooonn#office") == true

  friend = open_tab("/?year=oooonn#office", browser: "friend")
  expect read(friend, ".desk .figure") == ["5 days", "86 days", "35 days"]
  expect friend.bounding_box(css("#office")).y.abs() < 100.0
}

test "the year outlasts a reload, and so does starting over" {
  tab = play([:newest, :easiest])
  tab.reload()
  expect tab.is_visible("Who goes first in May?")
  tab.click("Start over")
  tab.reload()
  expect tab.is_visible("Who goes first in March?")
}

test "running a month doesn't move the page, and going back to the story doesn't undo it" {
  tab = play([])
  tab.click("run the office yourself")
  before = tab.bounding_box("Newest first")
  tab.click("Newest first")
  settle()
  expect tab.bounding_box("Newest first") == before
  tab.back()
  expect tab.is_visible("Who goes first in April?")
  expect tab.address() == "/?year=n"
}

test "running a month leaves the rest of the address alone, so it still opens at the office" {
  tab = open_tab("/?lang=cy&year=ne#office")
  tab.set_frame_rate(2)
  tab.scroll_by(css(".desk"), 0.0, 120.0)
  before = tab.bounding_box("Oldest first")
  tab.click("Oldest first")
  settle()
  expect tab.address() == "/?year=neo&lang=cy#office"
  expect tab.bounding_box("Oldest first") == before and tab.is_focused("Oldest first")

  friend = open_tab(tab.address(), browser: "friend")
  expect friend.bounding_box(css("#office")).y.abs() < 100.0
}
