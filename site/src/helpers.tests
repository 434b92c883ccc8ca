import test_tabs { BrowserTab, css, open_blank_tab, open_tab, wait }
import ./office { Order }

// The figures that the page tests spell out didn't come from the page's code. To work out new ones,
// use model.tests.

// Four months of first come, first served, and then two of the newest first.
pub const lurch: List<Order> = [:oldest, :oldest, :oldest, :oldest, :newest, :newest]

// Opens the page, and runs a month under each order, starting with March.
pub fn play(orders: [Order]) -> BrowserTab {
  tab = open_tab("/")
  tab.set_frame_rate(2)
  for order in orders { tab.click(order.label) }
  settle()
  tab
}

// Opens the page with this query string.
pub fn open_at(query: Str) -> BrowserTab {
  tab = open_tab("/?{query}")
  tab.set_frame_rate(2)
  tab
}

pub type Pointer = mouse | finger

// Opens the page on a device of this width, without its animations. A touch screen gets larger
// text.
pub fn open_with(pointer: Pointer, width: Int, query: Str) -> BrowserTab {
  tab = open_blank_tab()
  if pointer == :finger { tab.add_touch_screen() }
  tab.resize(width, 800)
  tab.set_reduced_motion(true)
  tab.visit("/?{query}")
  tab
}

// Waits for the longest animation.
pub fn settle() { wait(5s) }

pub fn read(tab: BrowserTab, selector: Str) -> List<Text> { tab.texts(css(selector)) }

// Each line's label that shows has to be whole, and inside its sheet. It has to be clear of all the
// room that bars can take, of the scale's numbers, of the words round the chart and of any other
// label.
pub fn expect_labels_clear(tab: BrowserTab, sheet: Str) {
  selector = "{sheet} :is(.level, .deadline) span"
  if read(tab, selector).is_empty() { return }
  expect not tab.overflows_horizontally(css(selector))

  (labels, holder) = (tab.bounding_boxes(css(selector)), tab.bounding_box(css(sheet)))
  parts = tab.bounding_boxes(
    css("{sheet} :is(.plot, .gridline *, .months, .ledger, .promise-key p, figcaption)")
  )

  for place, label in labels {
    expect holder.x < label.x and label.x + label.width < holder.x + holder.width
    expect (parts + labels[..place]).filter(part => label.overlaps(part)) == []
  }
}
