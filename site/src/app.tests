import test_tabs { css, open_tab }
import ./helpers { open_at, settle }

with test_tabs

test "a year of the widest figures fits a phone, a tablet and a phone on its side" {
  set_time_limit(2m)
  tab = open_tab("/?year=nnnnnnnnnn")
  tab.set_frame_rate(2)
  tab.click("Open the office’s books")
  for (width, height) in [(320, 640), (390, 800), (820, 1180), (800, 380)] {
    tab.resize(width, height)
    settle()
    expect not tab.overflows_horizontally(css("html"))
    expect not tab.overflows_horizontally(css(".readout"))
  }
}

test "the promise's widest figures fit any window, and no table has to scroll sideways" {
  set_time_limit(2m)
  tab = open_at("year=ooooooo&promise=90")
  tab.click("Open the office’s books")
  tab.type("Follow applicants from", "September")
  tab.type("Month to compare", "8")
  expect tab.has_text(css(".yours"), "between 0% and 100%")
  for width in [320, 390, 660, 750, 820, 1024, 1150] {
    tab.resize(width, 800)
    for parts in ["html", ".readout", ".share", ".promise label", ".breakdown td", ".notice"] {
      expect not tab.overflows_horizontally(css(parts))
    }

    for holder in [".promise", ".history"] {
      (sheet, table) = (tab.bounding_box(css(holder)), tab.bounding_box(css("{holder} table")))
      expect table.x + table.width <= sheet.x + sheet.width
    }
  }
}

test "the page survives a reader who does things at random" {
  set_time_limit(2m)
  tab = open_tab("/#office")
  tab.set_frame_rate(2)
  tab.run_random_steps(40)
}
