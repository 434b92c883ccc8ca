import test_tabs { BrowserTab, css, role }
import ./helpers { open_page, settle }
import ./model { Model }

with test_tabs

const plot = ".trend .plot"

// Taps a month's column, this share of the way across it and down it.
fn tap_column(tab: BrowserTab, month: Month, across: F64, down: F64) {
  box = tab.bounding_box(css(plot))
  tab.finger_down(css(plot), box.width * (F64(Int(month)) + across) / 12.0, box.height * down)
  tab.finger_up()
}

fn tips(tab: BrowserTab) -> List<Text> { tab.texts(role(:tooltip)) }

fn is_tip_inside(tab: BrowserTab, width: Int, height: Int) -> Bool {
  box = tab.bounding_box(css(".tip"))
  box.x >= 0.0
    and box.x + box.width <= F64(width)
    and box.y >= 0.0
    and box.y + box.height <= F64(height)
}

test "a tap on a dot or in its column shows the month's tip, until a tap elsewhere" {
  set_time_limit(2m)
  tab = open_page("/?year=ooooeenneo", window: (390, 800), pointer: :finger, is_still: true)
  tab.tap(css(".trend .measure-headline .dot[data-tip^=December]"))
  expect tips(tab)
    == ["December Headline: 171 days Age of open cases: 30 days Eventual wait: at least 17 days"]
  expect is_tip_inside(tab, 390, 800)

  tap_column(tab, :october, 0.5, 0.65)
  expect tips(tab) == ["October Headline: 8 days Age of open cases: 125 days Eventual wait: 5 days"]
  tab.tap(css(".history h3"))
  expect tips(tab).is_empty()
}

test "a month that hasn't been run has no tip" {
  set_time_limit(2m)
  tab = open_page("/?year=ooo", window: (390, 800), pointer: :finger, is_still: true)
  tap_column(tab, :may, 0.5, 0.1)
  expect tips(tab).size == 1
  tap_column(tab, :september, 0.5, 0.5)
  expect tips(tab).is_empty()
}

test "every tip on the page can be had by a finger, wholly inside the window" {
  set_time_limit(2m)
  (width, height) = each((320, 568), (844, 260), (1024, 768))
  tab = open_page("/?year=ooneooeenn", window: (width, height), pointer: :finger, is_still: true)

  // Only the chart's dots have tips. Anything else that gets one has to be tapped here too.
  expect tab.count(css("[data-tip]")) == tab.count(css("{plot} .dot"))
  for month in Month.all {
    tip = tab.attribute(css("{plot} .measure-headline [data-tip^={month.label}]"), "data-tip")
      else panic("each month has a headline")
    for (across, down) in [(0.15, 0.02), (0.85, 0.98)] {
      tap_column(tab, month, across, down)
      expect tips(tab) == [tip.replace("\n", " ")]
      expect is_tip_inside(tab, width, height)
    }
  }
}

test "a tip goes when its own month is undone, and doesn't come back when that's run again" {
  set_time_limit(2m)

  // This is tall enough that reaching a button doesn't scroll the chart away, and keys aren't taps.
  tab = open_page("/?year=ooo", window: (1024, 2400), pointer: :finger, is_still: true)
  tab.focus("Undo")
  tap_column(tab, :april, 0.5, 0.1)
  expect tips(tab)[0].ends_with("Eventual wait: {Model("ooooo").eventual_wait(150, 3)}")
  tab.press_in("Undo", "enter")
  expect tips(tab)[0].ends_with("Eventual wait: {Model("oooo").eventual_wait(120, 3)}")
  tab.press_in(each("Undo", "Start over"), "enter")
  expect tips(tab).is_empty()
  for _ in 0..2 { tab.press_in("Oldest first", "enter") }
  expect tab.count(css("{plot} .measure-headline [data-tip^=April]")) == 1 and tips(tab).is_empty()
}

test "a drag on the chart scrolls the essay and picks no month, and a tip leaves with its chart" {
  set_time_limit(2m)
  tab = open_page("/?year=ooooeenneo", window: (390, 800), pointer: :finger, is_still: true)
  tap_column(tab, :october, 0.5, 0.65)
  (tip, before) = (tips(tab), tab.bounding_box(css(plot)).y)
  tab.finger_down(css(plot), 50.0, 150.0)
  tab.finger_move(css(plot), 50.0, 50.0)
  tab.finger_up()
  expect tab.bounding_box(css(plot)).y < before - 50.0
  expect tips(tab) == tip and is_tip_inside(tab, 390, 800)

  tab.scroll_by(css(".history h3"), 0.0, each(900.0, -900.0))
  settle()
  expect tips(tab).is_empty()
}

test "a mouse takes over from a finger, and its click leaves no tip behind" {
  set_time_limit(2m)
  tab = open_page("/?year=ooooeenneo", is_still: true)
  tap_column(tab, :october, 0.5, 0.65)
  settle()
  tab.hover(css(".trend .measure-headline .dot[data-tip^=December]"))
  expect tips(tab).map(tip => Text(tip.cut(' ').0)) == ["December"]
  tab.click(css(plot))
  expect tips(tab).is_empty()
}
