import test_tabs { css }
import ./helpers { Pointer, expect_labels_clear, open_page, read, settle }

with test_tabs

test "the desk highlights with a strip under each bar, and only the story has a wash" {
  tab = open_page("/?year=nnnnnn#office")
  expect tab.count(css(".desk .highlighted .strip")) == 129
  expect tab.count(css(".desk .column:not(.highlighted) .strip")) == 14

  (plot, months) = (tab.bounding_box(css(".desk .plot")), tab.bounding_box(css(".desk .months")))
  bars = tab.bounding_boxes(css(".desk .bar"))
  for place, strip in tab.bounding_boxes(css(".desk .strip")) {
    expect strip.y >= plot.y + plot.height and strip.y + strip.height <= months.y
    expect strip.height >= 5.0 and strip.x < bars[place].x < strip.x + strip.width
  }

  expect tab.count(css(".desk .highlight, .stage .strip, .rival .strip")) == 0
  settle()  // The story plays on to its last passage.
  expect tab.count(css(".stage .highlight")) == 14
}

test "only the desk's chart shows the promise" {
  tab = open_page("/?year=nnnnnn&promise=14")
  settle()
  expect tab.count(css(".stage .callout")) == 1 and tab.count(css(".standing")) == 0
  for part in [".promise-line", ".stripes", ".late-key", ".promise-line-key"] {
    expect tab.count(css(part)) == tab.count(css(".desk {part}")) > 0
  }
}

test "the four offices' charts have no margin, line, strip, wash or stripes" {
  set_time_limit(2m)
  tab = open_page("/?year=nnnnnn#office", is_still: true)
  for part in [".level", ".promise-line", ".strip", ".highlight", ".stripes"] {
    expect tab.count(css(".rival {part}")) == 0 and tab.count(css(part)) > 0
  }

  plots = tab.bounding_boxes(css(".rival .plot"))
  expect plots.size == 4
  for place, chart in tab.bounding_boxes(css(".rival .pile")) {
    expect plots[place].x + plots[place].width == chart.x + chart.width
  }
}

test "the promise's label is in view and clear of the bars, in a wide window or on a phone" {
  set_time_limit(2m)
  tab = open_page("/?year=ooooeenneo&promise=14")
  (beside, in_key) = (".desk .promise-line span", ".desk .promise-line-key")
  for (width, shown) in [(1280, beside), (640, beside), (390, in_key), (320, in_key)] {
    tab.resize(width, 800)
    expect read(tab, "{beside}, {in_key}") == ["Promise: 14 days"]
    (label, sheet) = (tab.bounding_box(css(shown)), tab.bounding_box(css(".dashboard")))
    expect sheet.x < label.x and label.x + label.width < sheet.x + sheet.width
    expect not tab.overflows_horizontally(css("html, {shown}"))

    // It's clear of all the room that bars can take, so that goes for other years too.
    for part in tab.bounding_boxes(css(".desk :is(.plot, .bar, .strip, .months, .level span)")) {
      expect not label.overlaps(part)
    }
  }
}

test "the measure's line is drawn, and its label covers no bar" {
  set_time_limit(2m)
  (address, chart, words) = each(
    ("/?year=nnnnnnnnnn&follow=march", ".desk", "at least 137 days"),
    ("/?year=nnnnnn", ".desk", "5 days"),
    ("/#scene-left_out", ".stage", "5 days"),
  )
  width = each(390, 1280)
  tab = open_page(address, window: (width, 800), is_still: true)
  if address.contains("follow") { tab.click(css(".desk .readout.measure-eventual")) }
  expect tab.bounding_box(css("{chart} .level")).width
    == tab.bounding_box(css("{chart} .plot")).width

  labels = read(tab, "{chart} .level span")
  if width == 390 and labels.is_empty() { return }  // A phone may leave it off.
  expect labels == [words]
  label = tab.bounding_box(css("{chart} .level span"))
  expect tab.bounding_boxes(css("{chart} .bar")).count(bar => label.overlaps(bar)) == 0
}

test "wherever the two lines are, neither's label hides anything" {
  set_time_limit(2m)

  // Between them, these put a measure on, just above and just below the promise, near the top and
  // the foot of the chart, with labels of one line and of two.
  (query, pointer) = each(
    ("year=oooooo&follow=july", Pointer.mouse),
    ("year=oooonn&follow=may", Pointer.finger),
    ("year=nnnnnnnnnn&follow=march", Pointer.mouse),
    ("year=nn&follow=april", Pointer.finger),
  )
  tab = open_page("/?{query}", pointer: pointer, is_still: true)
  for (width, promises) in [(1280, [14, 30]), (960, [60, 90]), (640, [14, 90]), (320, [30, 60])] {
    tab.resize(width, 700)
    for days in promises {
      tab.click("{days} days")
      for measure in ["headline", "open_age", "eventual"] {
        tab.click(css(".desk .readout.measure-{measure}"))
        expect_labels_clear(tab, ".dashboard")
        if width >= 640 {
          expect read(tab, ".desk .level") == read(tab, ".desk [aria-selected=true] .figure")
        }
      }
    }
  }
}
