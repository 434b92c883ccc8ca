import test_tabs { css, wait }
import ./helpers { lurch, open_page, read, run_months, settle, slow_frame_rate }
import ./measures { headline }
import ./verdict

test "the four offices show the same day, on one scale" with test_tabs {
  tab = open_page("/")
  run_months(tab, lurch)
  expect read(tab, ".rival .figure") == [
    "63 days", "30 days", "35 days",
    "5 days", "137 days", "at least 79 days",
    "26 days", "64 days", "20 days",
    "5 days", "86 days", "35 days",
  ]
  expect read(tab, ".rival .open-count")
    == ["27 still open", "36 still open", "12 still open", "30 still open"]
  frames = [1, 2, 3, 4].map(n => tab.attribute(css(".rival:nth-child({n}) svg"), "viewBox"))
  expect frames.all(frame => frame is not none and frame == frames[0])
}

test "the reader's office is left blank for a month that it hasn't reached" with test_tabs {
  tab = open_page("/")
  run_months(tab, [:easiest])
  expect tab.has_text(css(".yours"), "You haven’t run August yet.")
  tab.type("Month to compare", "2")
  expect read(tab, ".rival .open-count")
    == ["9 still open", "12 still open", "4 still open", "4 still open"]
}

test "the reader's office has no final wait for April while its bars are growing" with test_tabs {
  set_time_limit(2m)
  tab = open_page("/")
  run_months(tab, [:oldest])
  tab.set_frame_rate(10)
  tab.click("Same to year’s end")
  wait(600ms)
  expect read(tab, ".desk .figure")[2].starts_with("at least")
  expect read(tab, ".yours .figure").is_empty()
  tab.set_frame_rate(slow_frame_rate)
  settle()
  expect read(tab, ".yours .figure") == ["63 days", "30 days", "35 days"]
}

test "the four offices give both shares, for the month that's picked at the desk" with test_tabs {
  tab = open_page("/?year=oooonn")
  tab.type("Follow applicants from", "May")
  expect read(tab, ".yours .name")[2] == "May’s applicants"
  expect read(tab, ".yours dt") == ["Reported share", "May’s share"]
  expect read(tab, ".rival .amount") == ["0%", "0%", "100%", "70%", "78%", "80%", "100%", "0%"]
  tab.type("Month to compare", "3")
  expect read(tab, ".rival .measure-eventual .amount") == List.filled(4, Text("too early to say"))
}

test "they follow April until a month is picked, though the desk hasn't got that far"
    with test_tabs {
  tab = open_page("/")
  expect tab.value("Follow applicants from") == "february"
  expect read(tab, ".rival .measure-eventual dt") == List.filled(3, Text("April’s share"))
}

test "what's said of each order is true wherever the slider is" {
  month = each(Month.all[2..])
  [oldest, newest, easiest] = Order.all.map(
    order => office_on(month.end(), Tenure.keeping_to(order).plan())
  ) else panic("three orders")
  for other in [newest, easiest] {
    expect verdict.trend(headline(oldest), headline(other)) == :fell
  }

  expect oldest.closed.map(case => case.application) + oldest.open == oldest.received
  expect newest.closed.count(case => case.wait() <= 7) * 2 > newest.received.size
  expect easiest.open.size < min(oldest.open.size, newest.open.size)
  expect easiest.open.count(case => case.difficulty == :tangled) * 2 > easiest.open.size
}
