import test_tabs { css, open_tab }
import ./helpers { settle }

with test_tabs

test "the desk highlights with a strip under each bar, and only the story has a wash" {
  tab = open_tab("/?year=nnnnnn#office")
  tab.set_frame_rate(2)
  expect tab.count(css(".desk .highlighted .strip")) == 129
  expect tab.count(css(".desk .column:not(.highlighted) .strip")) == 14

  (plot, months) = (tab.bounding_box(css(".desk .plot")), tab.bounding_box(css(".desk .months")))
  bars = tab.bounding_boxes(css(".desk .bar"))
  for place, strip in tab.bounding_boxes(css(".desk .strip")) {
    expect strip.y >= plot.y + plot.height and strip.y + strip.height <= months.y
    expect strip.height >= 5.0 and strip.x < bars[place].x < strip.x + strip.width
  }

  expect tab.count(css(".desk .highlight, .stage .strip, .rival .strip")) == 0
  settle()  // The story plays on to its last passage.
  expect tab.count(css(".stage .highlight")) == 14
}

test "only the desk's chart shows the promise" {
  tab = open_tab("/?year=nnnnnn&promise=14")
  tab.set_frame_rate(2)
  settle()
  expect tab.count(css(".stage .callout")) == 1 and tab.count(css(".standing")) == 0
  for part in [".deadline", ".stripes", ".late-key"] {
    expect tab.count(css(part)) == tab.count(css(".desk {part}")) > 0
  }
}
