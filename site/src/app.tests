import test_tabs { css, open_tab }
import ./helpers { settle }

with test_tabs

test "a year of the widest figures fits a phone, a tablet and a phone on its side" {
  set_time_limit(2m)
  tab = open_tab("/?year=nnnnnnnnnn")
  tab.set_frame_rate(2)
  tab.click("Open the office’s books")
  for (width, height) in [(320, 640), (390, 800), (820, 1180), (800, 380)] {
    tab.resize(width, height)
    settle()
    expect not tab.overflows_horizontally(css("html"))
    expect not tab.overflows_horizontally(css(".readout"))
  }
}

test "the page survives a reader who does things at random" {
  set_time_limit(2m)
  tab = open_tab("/#office")
  tab.set_frame_rate(2)
  tab.run_random_steps(40)
}
