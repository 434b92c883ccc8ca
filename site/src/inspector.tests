import test_tabs { becomes_true, css }
import ./helpers { lurch, open_page, read, run_months, settle }

with test_tabs

test "pointing at an open bar gives its wait so far, until the pointer leaves" {
  tab = open_page("/")
  run_months(tab, lurch)
  width = tab.bounding_box(css(".desk .inspector")).width
  tab.point_at(css(".desk .inspector"), width * 88.5 / 143.0, 50.0)
  expect read(tab, ".desk .callout > *") == [
    "Dora Whitlock",
    "Applied in early May for a street party, a simple case.",
    "Still waiting after 111 days.",
    "Late, on a promise of 30 days.",
  ]
  tab.hover("Undo")
  expect read(tab, ".desk .callout").is_empty()
}

test "the keys walk through the applicants, and stop at the ends" {
  tab = open_page("/")
  tab.press_in(css(".desk .inspector"), "right")
  tab.press("left")
  expect read(tab, ".desk .callout b") == ["Amara Okafor", "Answered in 5 days."]
  tab.press("end")
  tab.press("right")
  expect read(tab, ".desk .callout b") == ["Jonah Okafor", "Answered in 2 days."]
  tab.press("escape")
  expect read(tab, ".desk .callout").is_empty()
}

test "a tapped applicant stays, and goes if their month is undone" {
  tab = open_page("/")
  run_months(tab, lurch)
  tab.tap(css(".desk .inspector"))
  expect tab.count(css(".desk .callout")) == 1
  tab.tap("Start over")
  settle()
  expect tab.count(css(".desk .callout")) == 0
}

test "a picked bar says how it stands, on each side of the promised day" {
  (query, number, name, outcome, standing) = each(
    ("year=ooo", 81, "Nikhil Moreau", "Still waiting after 30 days.", "Late, on a promise of 30"),
    (
      "year=ooo",
      82,
      "Olga Tanaka",
      "Still waiting after 29 days.",
      "Can’t tell yet, on a promise of 30",
    ),
    (
      "year=oooooo&promise=60",
      91,
      "Gwen Okafor",
      "Answered in 60 days.",
      "In time, on a promise of 60",
    ),
    (
      "year=oooooo&promise=60",
      93,
      "Ines Haddad",
      "Answered in 61 days.",
      "Late, on a promise of 60",
    ),
  )
  tab = open_page("/?{query}")
  chart = css(".desk .inspector")
  (left, bar) = (tab.bounding_box(chart).x, tab.bounding_boxes(css(".desk .bar"))[number])
  tab.point_at(chart, bar.x - left + bar.width / 2.0, 50.0)
  expect read(tab, ".desk .callout b") == [name, outcome]
  expect read(tab, ".desk .standing") == ["{standing} days."]
  expect tab.attribute(chart, "aria-valuetext")?.ends_with("{outcome} {standing} days.") == true
}

test "the page opens on whoever has waited longest" {
  tab = open_page("/")
  settle()
  expect read(tab, ".stage .callout b") == ["Dora Whitlock", "Still waiting after 111 days."]
}

test "Alt+Left and Ctrl+End go to the browser, and leave the same applicant picked" {
  tab = open_page("/?year=ooooeenn")
  tab.focus(css(".desk .inspector"))
  for key in ["home", "right", "right"] { tab.press(key) }
  expect read(tab, ".desk .callout b")[0] == "Chen Haddad"
  for key in ["alt+left", "ctrl+end"] {
    tab.press(key)
    expect read(tab, ".desk .callout b")[0] == "Chen Haddad"
  }

  expect becomes_true(5s, () => tab.bounding_box(css("footer")).y < 800.0)
  tab.press("left")
  expect read(tab, ".desk .callout b")[0] == "Ben Lindqvist"
}

test "no chart answers a key that's pressed with Alt, Ctrl or Meta" {
  set_time_limit(2m)
  tab = open_page("/?year=ooooeenn")
  settle()
  charts = List.filled_by(4, place => ".rival:nth-child({place + 1})") + [".stage", ".desk"]
  expect tab.count(css(".pile")) == charts.size
  for holder in charts {
    chart = css("{holder} .inspector")
    tab.focus(chart)
    for key in ["home", "right", "shift+right"] { tab.press(key) }
    for held in ["alt", "ctrl", "meta", "ctrl+shift"] {
      for key in ["left", "right", "home", "end", "escape"] {
        tab.press("{held}+{key}")
        expect tab.attribute(chart, "aria-valuenow") == "3"
      }
    }
  }
}

test "Up and Down on a chart scroll the essay" {
  tab = open_page("/#office")
  chart = css(".desk .inspector")
  tab.press_in(chart, "home")
  (key, direction) = each(("up", 1.0), ("down", -1.0))
  top = tab.bounding_box(chart).y
  tab.press(key)
  expect becomes_true(5s, () => (tab.bounding_box(chart).y - top) * direction > 0.0)
  expect tab.attribute(chart, "aria-valuenow") == "1"
}
