import test_tabs { BrowserTab, becomes_true, css }
import ./helpers { expect_labels_clear, open_page, read, settle }

with test_tabs

fn scroll_to(tab: BrowserTab, scene: Scene, from_top: F64 = 450.0) {
  tab.scroll_by(css(".stage"), 0.0, tab.bounding_box(css("#scene-{scene.name}")).y - from_top)
  settle()
}

// The figure above the chart for the measure that the passage is about.
fn measured(tab: BrowserTab) -> List<Text> {
  read(tab, ".stage .readouts > :not(.resting) .figure")
}

test "the page opens on three waiting times for one office" {
  tab = open_page("/")
  settle()
  expect read(tab, ".stage .figure") == ["5 days", "86 days", "35 days"]
  expect read(tab, ".story header .quote") == ["5 days", "86 days"]
}

test "the passages quote the office's figures" {
  tab = open_page("/")
  expect tab.has_text(css("#scene-surge"), "There are 28 people in it.")
  expect read(tab, "#scene-headline .quote") == ["48 days"]
  expect read(tab, "#scene-quick_fix .quote") == ["5 days"]
  expect read(tab, "#scene-left_out .stamp") == ["Misleading improvement"]
  expect read(tab, "#scene-left_out .commentary")[0]
    .ends_with(" The pile grew from 28 to 30 cases.")
  expect read(tab, "#scene-open_age .quote") == ["86 days", "30 days"]
  expect read(tab, "#scene-known .quote") == ["35 days"]
  expect read(tab, "#scene-unknown .quote") == ["at least 76 days"]
  expect read(tab, "#scene-reckoning .quote") == ["119 days", "114 days"]
}

test "the chart follows the passage, and forgets June's final wait on the way back up" {
  set_time_limit(2m)
  tab = open_page("/")
  settle()
  is_phone = each(false, true)
  if is_phone { tab.resize(390, 800) }
  for (scene, date, level, highlighted) in [
    (Scene.headline, "end of June", "48 days", 16),
    (Scene.left_out, "end of August", "5 days", 129),
    (Scene.survivors, "end of August", "86 days", 113),
    (Scene.reckoning, "end of October", "119 days", 14),
    (Scene.unknown, "end of August", "at least 76 days", 14),
  ] {
    scroll_to(tab, scene)
    expect read(tab, ".stage .today") == [date]
    expect measured(tab) == [level] and tab.count(css(".stage .level")) == 1
    expect read(tab, ".stage .level span") == if is_phone { [] } else { [level] }
    expect tab.count(css(".stage .highlighted")) == highlighted
  }
}

test "June has no final wait on the chart while its passage is at the top of the window" {
  set_time_limit(2m)
  tab = open_page("/")
  settle()
  tab.resize(1366, 650)
  scroll_to(tab, :unknown, from_top: 30.0)
  expect read(tab, ".stage .level") == ["at least 76 days"]
}

// Scrolls a passage to the top of the window, or to just below a chart that's pinned over it.
fn bring_to_top(tab: BrowserTab, scene: Scene) {
  stage = tab.bounding_box(css(".stage"))
  passage = tab.bounding_box(css("#scene-{scene.name}"))
  covered = if stage.x < passage.x + passage.width { stage.height } else { 0.0 }
  tab.scroll_by(css(".stage"), 0.0, passage.y - covered)
}

test "in any window, a passage keeps the chart until its heading starts to go out of sight" {
  set_time_limit(2m)
  window = each((1920, 1080), (1366, 650), (844, 340), (820, 1180), (390, 750))
  tab = open_page("/", window: window, is_still: true)
  for scene in Scene.all[1..] {
    bring_to_top(tab, scene)
    expect tab.attribute(css(".passage.current"), "id") == "scene-{scene.name}"
    expect read(tab, ".stage .today") == ["end of {scene.end_of.label}"]
  }
}

test "Page Down stops at every passage's chart" {
  set_time_limit(2m)
  window = each((1920, 1080), (1366, 650))
  tab = open_page("/", window: window, is_still: true)
  for scene in Scene.all[1..] {
    tab.press("pagedown")
    expect becomes_true(
      5s,
      () => tab.attribute(css(".passage.current"), "id") == "scene-{scene.name}",
    )
  }
}

test "the story's bars can be seen on a phone that's on its side" {
  tab = open_page("/", window: (667, 280), is_still: true)
  expect tab.bounding_box(css(".stage .plot")).height >= 100.0
}

test "in any small window, every passage's chart has room for its bars and is wholly in view" {
  set_time_limit(2m)

  // The last is a desktop at 400% zoom.
  (width, height) = each((320, 568), (844, 340), (568, 260), (320, 256))
  tab = open_page("/", window: (width, height), is_still: true)
  for scene in Scene.all[1..] {
    bring_to_top(tab, scene)
    (stage, caption) = (tab.bounding_box(css(".stage")), tab.bounding_box(css(".stage figcaption")))
    expect tab.bounding_box(css(".stage .plot")).height >= 70.0
    expect stage.y >= -1.0 and caption.y + caption.height <= F64(height)
    expect not tab.overflows_horizontally(css(".story .readout, .story .prose"))
  }
}

test "in any window, no passage's label hides anything" {
  set_time_limit(2m)
  (width, height) = each((1280, 800), (820, 1180), (667, 280), (390, 750))
  tab = open_page("/", window: (width, height), is_still: true)
  for scene in Scene.all.filter(scene => scene.measure is not none) {
    bring_to_top(tab, scene)
    expect_labels_clear(tab, ".stage")
    if width >= 640 { expect read(tab, ".stage .level") == measured(tab) }
  }
}

test "the story's bars stay still when a line appears" {
  set_time_limit(2m)
  tab = open_page("/", is_still: true)
  expect tab.count(css(".stage .level")) == 0
  before = tab.bounding_boxes(css(".stage :is(.plot, .bar)")).map(box => (box.x, box.width))
  bring_to_top(tab, :left_out)
  expect tab.count(css(".stage .level")) == 1
  expect tab.bounding_boxes(css(".stage :is(.plot, .bar)")).map(box => (box.x, box.width)) == before
}

test "the story says that it's looking back to July, while its chart stays at August" {
  set_time_limit(2m)
  tab = open_page("/", is_still: true)
  bring_to_top(tab, :left_out)
  expect read(tab, "#scene-left_out > :has(+ .sheet .verdict)")
    == ["Look back a month, to July, when the order changed."]
  expect read(tab, "#scene-left_out .verdict .kicker") == ["July’s report"]
  expect read(tab, "#scene-left_out .commentary")[0]
    .starts_with("The headline fell from 48 to 8 days.")
  expect read(tab, ".stage .today") == ["end of August"]
  expect read(tab, ".stage .figure")[..2] == ["5 days", "86 days"]
}

test "a report from another month than its chart's has that month named just before it" {
  tab = open_page("/")
  var reports = 0
  for scene in Scene.all[1..] {
    passage = "#scene-{scene.name}"
    lead_ins = read(tab, "{passage} > :has(+ * .verdict)")
    for place, title in read(tab, "{passage} .verdict .kicker") {
      month = title.cut_text("’s").0
      expect month == scene.end_of.label or lead_ins[place].contains(month)
      reports += 1
    }
  }

  expect reports == tab.count(css(".story .verdict")) > 0
}
