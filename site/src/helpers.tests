import test_tabs { BrowserTab, css, open_blank_tab, wait }
import ./office { Difficulty, Office, Order }
import ./tenure { Tenure }
import ./year { last_day, office_on }

// The figures that the page tests spell out didn't come from the page's code. To work out new ones,
// use model.tests.

// The reader's orders from March: four months of the oldest first, and then two of the newest.
pub const lurch: List<Order> = [:oldest, :oldest, :oldest, :oldest, :newest, :newest]

// The reader's office at the end of August.
pub fn office_after_lurch() -> Office {
  var tenure = Tenure()
  for order in lurch { tenure.run_a_month(order) }
  office_on(last_day(tenure.plan()), tenure.plan())
}

// A small office whose clerk takes the easiest first. Each arrival is a day and a kind of case.
pub fn office_after(days: Int, post: [(Int, Difficulty)]) -> Office {
  var office = Office()
  for today in 0..days {
    for (arrived, difficulty) in post {
      if arrived == today { office.receive(difficulty) }
    }

    office.work_a_day(:easiest)
  }

  office
}

// A test has to run every frame that it waits through, and each frame runs the office afresh. Two a
// second keeps that quick, and still draws a frame partway through a month or a rewind.
pub const slow_frame_rate = 2

pub type Pointer = mouse | finger

// Every page test starts here. A finger's touch screen gets larger text. A still page has no
// animations, so there's nothing to wait for.
pub fn open_page(
  address: Str,
  window: (Int, Int) = (1280, 800),
  pointer: Pointer = :mouse,
  is_still: Bool = false,
  browser: Str = "tab",
) -> BrowserTab {
  tab = open_blank_tab(browser: browser)
  tab.resize(window.0, window.1)
  if pointer == :finger { tab.add_touch_screen() }
  if is_still { tab.set_reduced_motion(true) } else { tab.set_frame_rate(slow_frame_rate) }
  tab.visit(address)
  tab
}

// Presses each order's button in turn, and waits for the bars to catch up.
pub fn run_months(tab: BrowserTab, orders: [Order]) {
  for order in orders { tab.click(order.label) }
  settle()
}

// Waits for the longest animation.
pub fn settle() { wait(5s) }

pub fn read(tab: BrowserTab, selector: Str) -> List<Text> { tab.texts(css(selector)) }

// Each line's label that shows has to be whole, and inside its sheet. It has to be clear of all the
// room that bars can take, of the scale's numbers, of the words round the chart and of any other
// label.
pub fn expect_labels_clear(tab: BrowserTab, sheet: Str) {
  selector = "{sheet} :is(.level, .promise-line) span"
  if read(tab, selector).is_empty() { return }
  expect not tab.overflows_horizontally(css(selector))

  (labels, holder) = (tab.bounding_boxes(css(selector)), tab.bounding_box(css(sheet)))
  parts = tab.bounding_boxes(
    css("{sheet} :is(.plot, .gridline *, .months, .ledger, .promise-key p, figcaption)")
  )

  for place, label in labels {
    expect holder.x < label.x and label.x + label.width < holder.x + holder.width
    expect (parts + labels[..place]).filter(part => label.overlaps(part)) == []
  }
}
