import test_tabs { BrowserTab, css, role }
import ./helpers { open_with }

with test_tabs

const plot = ".trend .plot"

// Taps a month's column, this share of the way across it and down it.
fn tap_column(tab: BrowserTab, month: Month, across: F64, down: F64) {
  box = tab.bounding_box(css(plot))
  tab.finger_down(css(plot), box.width * (F64(Int(month)) + across) / 12.0, box.height * down)
  tab.finger_up()
}

fn tips(tab: BrowserTab) -> List<Text> { tab.texts(role(:tooltip)) }

fn is_tip_inside(tab: BrowserTab, width: Int, height: Int) -> Bool {
  box = tab.bounding_box(css(".tip"))
  box.x >= 0.0
    and box.x + box.width <= F64(width)
    and box.y >= 0.0
    and box.y + box.height <= F64(height)
}

test "a tap on a dot or in its column shows the month's tip, until a tap elsewhere" {
  set_time_limit(2m)
  tab = open_with(:finger, 390, "year=ooooeenneo")
  tab.tap(css(".trend .measure-headline .dot[data-tip^=December]"))
  expect tips(tab)
    == ["December Headline: 171 days Age of open cases: 30 days Eventual wait: at least 17 days"]
  expect is_tip_inside(tab, 390, 800)

  tap_column(tab, :october, 0.5, 0.65)
  expect tips(tab) == ["October Headline: 8 days Age of open cases: 125 days Eventual wait: 5 days"]
  tab.tap(css(".history h3"))
  expect tips(tab).is_empty()
}

test "a month that hasn't been run has no tip" {
  set_time_limit(2m)
  tab = open_with(:finger, 390, "year=ooo")
  tap_column(tab, :may, 0.5, 0.1)
  expect tips(tab).size == 1
  tap_column(tab, :september, 0.5, 0.5)
  expect tips(tab).is_empty()
}
