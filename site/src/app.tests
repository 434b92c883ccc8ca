import test_tabs { BrowserTab, css }
import ./helpers { Pointer, open_page, settle }

with test_tabs

test "a year of the widest figures fits a phone, a tablet and a phone on its side" {
  set_time_limit(2m)
  tab = open_page("/?year=nnnnnnnnnn")
  tab.click("Open the office’s books")
  for (width, height) in [(320, 640), (390, 800), (820, 1180), (800, 380)] {
    tab.resize(width, height)
    settle()
    expect not tab.overflows_horizontally(css("html"))
    expect not tab.overflows_horizontally(css(".readout"))
  }
}

test "the promise's widest figures fit any window" {
  set_time_limit(2m)
  tab = open_page("/?year=ooooooo&promise=90")
  tab.click("Open the office’s books")
  tab.type("Follow applicants from", "September")
  tab.type("Month to compare", "8")
  expect tab.has_text(css(".yours"), "between 0% and 100%")
  for width in [320, 390, 660, 750, 820, 1024, 1150] {
    tab.resize(width, 800)
    for parts in ["html", ".readout", ".share", ".promise label", ".notice"] {
      expect not tab.overflows_horizontally(css(parts))
    }
  }
}

// A table is tightest just after its layout changes, so these are close together there. The first
// is what a scroll bar leaves of 320.
const widths: List<Int> = [
  305, 320, 360, 390, 480, 600, 640, 660, 680, 700, 720, 740, 750, 760, 768, 769, 780, 800, 820,
  840, 880, 960, 1024, 1120, 1140, 1150, 1180, 1280, 1920,
]

// Nothing is cut off or has to be scrolled to, and neither table sticks out of what holds it.
fn are_tables_whole(tab: BrowserTab) -> Bool {
  right_edges =
    tab.bounding_boxes(css(".promise, .breakdown, .history, table")).map(box => box.x + box.width)
  [promise, breakdown, kinds, history, books] = right_edges else panic("there are two tables")
  kinds <= min(promise, breakdown)
    and books <= history
    and not tab.overflows_horizontally(css("html, .data-table, td, th"))
}

test "at any width, with a finger or a mouse, every table and each of its cells is whole" {
  set_time_limit(2m)

  // Between them, these have the longest words and figures of both tables.
  (query, month) = each(
    ("year=ooooeenneo&promise=14", "December"),
    ("year=ooooeenneo&promise=14", "April"),
    ("year=nnnnnnnnnn&promise=90", "April"),
    ("year=ooooooo&promise=90", "September"),
  )
  tab = open_page("/?{query}", window: (320, 800), pointer: each(Pointer.all), is_still: true)
  tab.click("Open the office’s books")
  tab.type("Follow applicants from", month)
  expect tab.count(css(".data-table table")) == tab.count(css("table")) == 2

  cut_off = widths.filter(width => {
    tab.resize(width, 800)
    not are_tables_whole(tab)
  })

  expect cut_off == []
}

test "the page survives a reader who does things at random" {
  set_time_limit(2m)
  tab = open_page("/#office")
  tab.run_random_steps(40)
}
