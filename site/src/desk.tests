import test_tabs { css, wait }
import ./helpers { lurch, open_page, read, run_months, settle }

with test_tabs

test "the reader takes over a quiet office, with nothing to undo" {
  tab = open_page("/")
  expect tab.is_visible("Who goes first in March?")
  expect read(tab, ".desk .figure") == ["3 days", "no one to count", "3 days"]
  expect read(tab, ".desk .ledger") == ["27 received = 27 closed + 0 still open"]
  for label in ["Undo", "Start over", "Same to year’s end"] { expect tab.is_disabled(label) }
}

test "README.md's example shows a low headline over an old pile" {
  tab = open_page("/?year=oooonn#office")
  expect read(tab, ".desk .name") == ["The headline", "Still waiting", "April’s applicants"]
  expect read(tab, ".desk .figure") == ["5 days", "86 days", "35 days"]
  expect read(tab, ".desk .ledger") == ["143 received = 113 closed + 30 still open"]
  expect read(tab, ".desk .verdict :is(.kicker, .stamp)")
    == ["August’s report", "Misleading improvement"]
}

test "until a month is picked, the desk follows the latest one, as far as April" {
  tab = open_page("/")
  followed = ".desk .readout.measure-eventual :is(.name, .figure)"
  expect read(tab, followed) == ["February’s applicants", "3 days"]
  for expected in [
    ["March’s applicants", "at least 6 days"],
    ["April’s applicants", "at least 14 days"],
    ["April’s applicants", "at least 31 days"],
  ] {
    run_months(tab, [:oldest])
    expect read(tab, followed) == expected.map(words => Text(words))
  }

  expect tab.address() == "/?year=ooo"
}

test "each application has a bar as tall as its wait, and the open ones are marked" {
  tab = open_page("/")
  run_months(tab, lurch)
  expect read(tab, ".desk .ledger") == ["143 received = 113 closed + 30 still open"]
  expect tab.count(css(".desk .bar")) == 143
  expect tab.count(css(".desk .open .trail")) == 30
  expect tab.attribute(css(".desk .column:nth-child(1) .bar"), "height") == "5"
  expect tab.attribute(css(".desk .open:nth-child(89) .bar"), "height") == "111"
}

test "each measure highlights whom it leaves out, or whom it counts" {
  tab = open_page("/")
  run_months(tab, lurch)
  expect read(tab, ".desk .figure") == ["5 days", "86 days", "35 days"]
  for (name, level, counted) in [
    ("headline", "5 days", 14), ("open_age", "86 days", 30), ("eventual", "35 days", 31),
  ] {
    tab.click(css(".desk .readout.measure-{name}"))
    expect read(tab, ".desk .level") == [level]
    expect tab.count(css(".desk .highlighted")) == 143 - counted
    tab.click(css(".desk [value=counted]"))
    expect tab.count(css(".desk .highlighted")) == counted
    expect read(tab, ".sides label")[0].starts_with("Counted: {counted} people")
    tab.click(css(".desk [value=left_out]"))
  }
}

test "following a month turns to its measure, and keeps the side that's highlighted" {
  tab = open_page("/?year=nnnnnn")
  counted = css(".desk [value=counted]")
  tab.click(counted)
  tab.type("Follow applicants from", "March")
  expect read(tab, ".desk [aria-selected=true] :is(.name, .figure)")
    == ["March’s applicants", "at least 79 days"]
  expect tab.is_checked(counted)
  expect read(tab, ".sides label")[0] == "Counted: 23 people who applied in March, 11 still waiting"
  expect tab.count(css(".desk .highlighted")) == 23
}

test "a month with open cases has only a floor, and one that's yet to come has nothing" {
  tab = open_page("/")
  run_months(tab, lurch)
  tab.type("Follow applicants from", "May")
  expect read(tab, ".desk .figure")[2] == "at least 85 days"
  expect read(tab, ".desk .level.floor") == ["at least 85 days"]
  tab.type("Follow applicants from", "October")
  expect read(tab, ".desk .figure")[2] == "too early to say"
  expect read(tab, ".desk .level").is_empty()
}

test "a falling headline is called misleading only while the pile grows older" {
  tab = open_page("/")
  run_months(tab, lurch[..5])
  expect read(tab, ".desk .stamp") == ["Misleading improvement"]
  expect read(tab, ".desk .commentary") == [
    "The headline fell from 48 to 8 days. The average age of the waiting cases rose from 30 to 56 days. The pile grew from 28 to 30 cases.",
  ]

  fair = open_page("/")
  run_months(fair, List.filled(10, Order.oldest))
  expect read(fair, ".desk .stamp") == ["Better on both counts"]
}

test "a change too small to show in whole days isn't counted, and the page says so" {
  tab = open_page("/?year=onn")  // May's headline goes from 3.2 to 2.8 days.
  expect read(tab, ".desk .stamp") == ["Headline level, pile older"]
  expect tab.has_text(css("footer"), "A change too small to show in whole days isn’t counted.")
}

test "a report ends with the pile's size, which doesn't change its stamp" {
  (code, stamp, ending) = each(
    ("ooneoo", "Better on both counts", " days. The pile grew from 24 to 27 cases."),
    ("ooooe", "Misleading improvement", " days. The pile shrank from 28 to 18 cases."),
    ("n", "Headline level", " days. The pile grew from 0 to 12 cases."),
    ("nee", "Worse on both counts", " days. The pile stayed at 16 cases."),
    ("", "Headline down", "The headline fell from 4 to 3 days. Nobody is waiting."),
  )
  tab = open_page("/?year={code}")
  expect read(tab, ".desk .stamp") == [stamp]
  expect read(tab, ".desk .commentary")[0].ends_with(ending)
}

test "a month can be undone and run another way" {
  tab = open_page("/")
  run_months(tab, [:newest])
  expect read(tab, ".desk .ledger") == ["50 received = 38 closed + 12 still open"]
  tab.click("Undo")
  settle()
  expect read(tab, ".desk .ledger") == ["27 received = 27 closed + 0 still open"]
  tab.click("Easiest first")
  settle()
  expect read(tab, ".desk .ledger") == ["50 received = 46 closed + 4 still open"]
}

test "the year ends in December with cases still open, and can be started over" {
  tab = open_page("/")
  run_months(tab, [:easiest])
  tab.click("Same to year’s end")
  settle()
  expect tab.is_visible("Your year is over") and tab.is_disabled("Oldest first")
  expect read(tab, ".desk .ledger") == ["195 received = 187 closed + 8 still open"]
  tab.click("Start over")
  expect tab.is_visible("Who goes first in March?")
}

test "Undo straight after starting over brings back the year, and then drops a month at a time" {
  set_time_limit(2m)
  tab = open_page("/?year=ooneoo")
  tab.click("Open the office’s books")
  parts = ".desk .verdict, .checklist, .history tbody, .yours, #portal"
  before = read(tab, parts)
  tab.press_in("Start over", "enter")
  tab.press("enter")
  tab.press_in("Same to year’s end", "enter")
  expect read(tab, ".desk .today") == ["end of February"]

  tab.type("Follow applicants from", "May")
  tab.click(css(".desk .readout.measure-open_age"))
  tab.click("Undo")
  settle()
  expect tab.address() == "/?year=ooneoo&follow=may"
  expect read(tab, ".desk .ledger") == ["143 received = 116 closed + 27 still open"]
  expect tab.count(css(".checklist .done")) == 3
  tab.type("Follow applicants from", "April")  // The four offices follow this too.
  expect read(tab, parts) == before

  tab.click("Undo")
  expect tab.address() == "/?year=ooneo&follow=april"
}

test "running a month or reloading forgets the erased year" {
  tab = open_page("/?year=ooneoo")
  tab.click("Start over")
  if each(false, true) {
    tab.reload()
  } else {
    tab.click("Newest first")
    tab.click("Undo")
  }

  expect read(tab, ".desk .today") == ["end of February"]
  expect tab.is_disabled("Undo")
}

test "a waiting application's bar grows day by day, and the report waits for the month's end" {
  tab = open_page("/")
  run_months(tab, lurch[..5])
  tab.set_frame_rate(20)
  tab.click("Newest first")
  wait(600ms)
  height = tab.attribute(css(".desk .open:nth-child(89) .bar"), "height")?.to_int() else 0
  expect 81 < height < 111
  expect read(tab, ".desk .verdict .kicker") == ["July’s report"]
  wait(1s)
  expect read(tab, ".desk .verdict .kicker") == ["August’s report"]
}

test "the ledger matches the bars on every frame, even when a month is interrupted" {
  set_time_limit(2m)
  tab = open_page("/")
  tab.set_frame_rate(10)
  always(
    () => {
      (all, open) = (tab.count(css(".desk .column")), tab.count(css(".desk .column.open")))
      read(tab, ".desk .ledger") == ["{all} received = {all - open} closed + {open} still open"]
    },
    () => {
      for label in [
        "Newest first", "Same to year’s end", "Start over", "Easiest first", "Oldest first", "Undo",
      ] {
        tab.click(label)
        wait(400ms)
      }

      settle()
    },
  )

  expect read(tab, ".desk .ledger") == ["50 received = 46 closed + 4 still open"]
}

test "with reduced motion, a month is over at once" {
  tab = open_page("/")
  tab.set_reduced_motion(true)
  tab.click("Newest first")
  expect read(tab, ".desk .today") == ["end of March"]
}

test "the focus stays at the desk when a button makes itself unavailable" {
  (code, label, next) = each(
    ("ooooeennn", "Oldest first", "ooooeennno"),
    ("ooooeenn", "Same to year’s end", "ooooeennnn"),
    ("ooooeennn", "Start over", ""),
    ("o", "Undo", ""),
  )
  tab = open_page("/?year={code}")
  tab.focus(label)
  for _ in 0..2 {
    tab.press("enter")
    expect tab.address() == "/?year={next}"
    expect tab.count(css(".controls :focus")) == 1
  }
}

test "any control that's pressed until it's unavailable keeps the focus in sight and the page still" {
  set_time_limit(2m)
  tab = open_page("/", window: (each(1280, 390), 800), is_still: true)
  for words in read(tab, ".controls button") {
    button = css(".controls button", text: words)
    tab.visit("/?year=ooneoo#office")
    tab.scroll_by(css(".controls"), 0.0, 150.0)
    before = tab.bounding_box(css(".controls"))
    tab.focus(button)
    while not tab.is_disabled(button) {
      tab.press("enter")
      expect tab.count(css(".controls :focus-visible")) == 1
    }

    spent = (tab.address(), tab.screen())
    for key in ["enter", "space"] {
      tab.press(key)
      expect (tab.address(), tab.screen()) == spent
    }

    expect tab.count(css(".controls :focus-visible")) == 1
    expect tab.bounding_box(css(".controls")) == before
  }
}
