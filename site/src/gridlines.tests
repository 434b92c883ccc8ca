import test_tabs { BrowserTab, css }
import ./helpers { open_page }

with test_tabs

// Reads a height off a chart as a person would, by its gridlines for 0 and 60 days.
fn days_at(tab: BrowserTab, chart: Str, y: F64) -> F64 {
  labels = tab.texts(css("{chart} .gridline span"))
  lines = tab.bounding_boxes(css("{chart} .gridline"))
  sixty = lines[labels.find("60") else panic("there's no line at 60 days")]
  (60.0 * (lines[0].y + 1.0 - y) / (lines[0].y - sixty.y)).round()
}

test "a bar and a measure's line stand at their heights on the grid" {
  tab = open_page("/?year=oooonn#office")
  tab.click(css(".desk .readout.measure-open_age"))
  expect days_at(tab, ".desk", tab.bounding_box(css(".desk .column:nth-child(89) .bar")).y) == 111.0
  expect days_at(tab, ".desk", tab.bounding_box(css(".desk .level")).y + 1.0) == 86.0
}

test "the promise's line stands at its height, even above the tallest bar" {
  tab = open_page(each("/#office", "/?year=oooonn#office"))
  for days in [90, 60] {
    tab.click("{days} days")
    line = tab.bounding_box(css(".desk .promise-line"))
    expect days_at(tab, ".desk", line.y + 1.0) == F64(days)
    expect line.y > tab.bounding_box(css(".desk .plot")).y
    expect tab.texts(css(".desk .promise-line")) == ["Promise: {days} days"]
  }
}

test "April's label lies under April's bars" {
  tab = open_page("/?year=oooonn#office")
  label = tab.bounding_box(css(".desk .month", text: "Apr"))
  bars = tab.bounding_boxes(css(".desk .bar"))
  expect bars.count(bar => bar.x < label.x) == 50
  expect bars.count(bar => bar.x < label.x + label.width) == 81
}

test "the year's dots and arrows stand at their figures, over their months" {
  tab = open_page("/?year=oooonn#office")
  dots = tab.bounding_boxes(css(".trend .line.measure-open_age .dot"))
  expect dots.map(dot => days_at(tab, ".trend", dot.y + dot.height / 2.0))
    == [7.0, 13.0, 24.0, 30.0, 56.0, 86.0]
  expect dots[0].overlaps(tab.bounding_box(css(".trend .month", showing: "Mar")))
  arrows = tab.bounding_boxes(css(".trend .line .floor"))
  expect arrows.map(arrow => days_at(tab, ".trend", arrow.y + arrow.height)) == [85.0, 76.0, 14.0]
}
