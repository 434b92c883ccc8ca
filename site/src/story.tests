import test_tabs { BrowserTab, css }
import ./helpers { play, read, settle }

with test_tabs

fn scroll_to(tab: BrowserTab, scene: Scene, from_top: F64 = 450.0) {
  tab.scroll_by(css(".stage"), 0.0, tab.bounding_box(css("#scene-{scene.name}")).y - from_top)
  settle()
}

test "the page opens on three waiting times for one office" {
  tab = play([])
  expect read(tab, ".stage .figure") == ["5 days", "86 days", "35 days"]
  expect read(tab, ".story header .quote") == ["5 days", "86 days"]
}

test "the passages quote the office's figures" {
  tab = play([])
  expect tab.has_text(css("#scene-surge"), "There are 28 people in it.")
  expect read(tab, "#scene-headline .quote") == ["48 days"]
  expect read(tab, "#scene-quick_fix .quote") == ["5 days"]
  expect read(tab, "#scene-left_out .stamp") == ["Misleading improvement"]
  expect read(tab, "#scene-open_age .quote") == ["86 days", "30 days"]
  expect read(tab, "#scene-known .quote") == ["35 days"]
  expect read(tab, "#scene-unknown .quote") == ["at least 76 days"]
  expect read(tab, "#scene-reckoning .quote") == ["119 days", "114 days"]
}

test "the chart follows the passage, and forgets June's final wait on the way back up" {
  set_time_limit(2m)
  tab = play([])
  if each(false, true) { tab.resize(390, 800) }
  for (scene, date, level, highlighted) in [
    (Scene.headline, "end of June", "48 days", 16),
    (Scene.left_out, "end of August", "5 days", 129),
    (Scene.survivors, "end of August", "86 days", 113),
    (Scene.reckoning, "end of October", "119 days", 14),
    (Scene.unknown, "end of August", "at least 76 days", 14),
  ] {
    scroll_to(tab, scene)
    expect read(tab, ".stage .today") == [date]
    expect read(tab, ".stage .level") == [level]
    expect tab.count(css(".stage .highlighted")) == highlighted
  }
}

test "June has no final wait on the chart while its passage is at the top of the window" {
  set_time_limit(2m)
  tab = play([])
  tab.resize(1366, 650)
  scroll_to(tab, :unknown, from_top: 30.0)
  expect read(tab, ".stage .level") == ["at least 76 days"]
}
