// Reads the page back against the model, in years that the other page tests don't play.
import random
import test_tabs { BrowserTab, css, wait }
import ./helpers { open_page, read }
import ./model { Case, Model, how_many, spell }

with test_tabs

// Each is a link's code, which starts in March.
const years: List<Text> = ["eeeeeeeeee", "nnnnnooeeo", "enoenoenoe", "oeonnoe", "ne"]

const promises: List<Int> = [14, 30, 60, 90]

const month_names: List<Text> = [
  "January", "February", "March", "April", "May", "June", "July", "August", "September", "October",
  "November", "December",
]

table order_name(letter: u8) -> Str {
  'o'  => "Oldest first"
  'n'  => "Newest first"
  else => "Easiest first"
}

// Returns the model of a link's year, and the day that it has reached.
fn model_of(code: Str) -> (Model, Int) { (Model("oo{code}"), 60 + 30 * code.size) }

fn ledger(model: Model, day: Int) -> Text {
  "{model.received(day).size} received = {model.closed(day).size} closed + "
    + "{model.open(day).size} still open"
}

test "between them, these years earn every verdict" {
  verdicts = years.flat_map(code => {
    model = Model("oo{code}")
    List.filled_by(code.size + 2, month => model.verdict(30 * month + 30))
  })

  expect Set.of(verdicts).size == 9
}

test "the books and the year's chart agree with the model" {
  set_time_limit(2m)
  year = each(0..years.size)
  (code, promise) = (years[year], promises[year % promises.size])
  tab = open_page("/?year={code}")
  (model, today) = model_of(code)
  tab.click("{promise} days")
  tab.click("Open the office’s books")

  var rows = List<Text>(), flagged = List<Text>()
  for month, letter in "oo{code}".bytes {
    (name, end) = (month_names[month], 30 * month + 30)
    counts = "{model.received(end).size} {model.closed(end).size} {model.open(end).size}"
    figures = model.figures(end, month)[..2] + [model.eventual_wait(today, month)]
    shares = "{model.reported_share(end, promise)} {model.month_share(today, month, promise)}"
    rows.push(
      "{name} {order_name(letter)} {counts} {figures.join(" ")} {model.verdict(end)} {shares}"
    )
    if model.verdict(end) == "Misleading improvement" { flagged.push(name.first_bytes(3)) }

    // Whichever of a month's dots is on top, its tip has all three figures.
    tip = "{name}\nHeadline: {figures[0]}\nAge of open cases: {figures[1]}"
      + "\nEventual wait: {figures[2]}"
    for index, measure in ["headline", "open_age", "eventual"] {
      figure = figures[index]
      shape = if figure.starts_with("at least") { ".floor" } else { ":not(.floor)" }
      dot = css(".trend .measure-{measure} .dot{shape}[data-tip^={name}]")
      if figure == "no one to count" {
        expect tab.count(dot) == 0
      } else {
        expect tab.count(dot) == 1
        expect tab.attribute(dot, "data-tip") == tip
      }
    }
  }

  expect read(tab, ".history tbody tr") == rows
  expect read(tab, ".trend .month.flagged b") == flagged
  expect read(tab, ".desk .stamp") == [model.verdict(today)]
  expect read(tab, ".desk .commentary")[0].ends_with(model.last_words(today))
}

test "every bar is drawn at its own place and height, and marked if it's open" {
  set_time_limit(2m)
  code = each(years)
  tab = open_page("/?year={code}")
  (model, today) = model_of(code)
  expect tab.count(css(".desk .bar")) == model.received(today).size
  for case in model.received(today) {
    state = if case.is_open(today) { ".open" } else { ":not(.open)" }
    bar = css(".desk .column{state} .bar[x='{case.number}.13']")
    expect tab.attribute(bar, "height") == "{case.waited(today)}"
  }
}

test "just the late bars are striped, from foot to top" {
  set_time_limit(2m)
  tab = open_page("/?year=oeonnoe")
  (model, today) = model_of("oeonnoe")
  late = model.received(today).filter(case => case.standing(today, 30) == "Late")
  expect tab.count(css(".desk .stripes")) == late.size
  for case in late {
    stripes = css(".desk .bar[x='{case.number}.13'] + .stripes")
    expect tab.attribute(stripes, "d") == "M {case.number}.5 0 v -{case.waited(today)}"
  }
}

fn outcome(case: Case, day: Int) -> Text {
  days = spell(case.waited(day))
  if case.is_open(day) { "Still waiting after {days}." } else { "Answered in {days}." }
}

test "pointing at where a bar is drawn tells of that bar" {
  set_time_limit(2m)
  code = each("oeonnoe", "eee")
  tab = open_page("/?year={code}")
  (model, today) = model_of(code)
  chart = css(".desk .inspector")
  (left, bars) = (tab.bounding_box(chart).x, tab.bounding_boxes(css(".desk .bar")))
  cases = model.received(today)
  for case in cases {
    // Pointing is slow, so try a sample, and all that came in together, which could be swapped.
    shares_a_day = cases.count(other => other.arrived == case.arrived) > 1
    if not (shares_a_day or case.number % 11 == 0 or cases.last() == case) { continue }
    bar = bars[case.number]
    for share in [0.2, 0.8] {
      tab.point_at(chart, bar.x - left + bar.width * share, 50.0)
      expect tab.attribute(chart, "aria-valuenow") == "{case.number + 1}"
      expect read(tab, ".desk .callout .outcome") == [outcome(case, today)]
    }
  }
}

fn audit_promise(tab: BrowserTab, model: Model, day: Int, month: Int, promise: Int) {
  waiting = model.open(day)
  late = how_many("Late", waiting, day, promise)
  expect read(tab, ".promise .amount") == [
    model.reported_share(day, promise),
    model.month_share(day, month, promise),
    "{if late == 0 { "none" } else { "{late}" }} of the {waiting.size} waiting",
  ]
  expect tab.count(css(".desk .stripes")) == how_many("Late", model.received(day), day, promise)
  expect read(tab, ".breakdown tbody tr").map(row => Text(row.cut(' ').1 else ""))
    == model.breakdown(day, month, promise)
}

test "the promise's figures and table agree with the model, whichever month is followed" {
  set_time_limit(2m)
  index = each(0..years.size)
  tab = open_page("/?year={years[index]}")
  (model, today) = model_of(years[index])
  for month, name in month_names {
    promise = promises[(index + month) % promises.size]
    tab.type("Follow applicants from", name)
    tab.click("{promise} days")
    audit_promise(tab, model, today, month, promise)
  }
}

test "the dashboard agrees with the model, whichever month is followed" {
  set_time_limit(2m)
  code = each(years)
  tab = open_page("/?year={code}")
  (model, today) = model_of(code)
  expect read(tab, ".desk .ledger") == [ledger(model, today)]
  for month, name in month_names {
    tab.type("Follow applicants from", name)
    expect read(tab, ".desk .figure") == model.figures(today, month)
  }
}

test "the four offices agree with the model, wherever the slider is" {
  set_time_limit(2m)
  tab = open_page("/?year=enoenoenoe")
  (yours, _) = model_of("enoenoenoe")
  models = ["o", "n", "e"].map(letter => Model("oo{letter.repeat(10)}")) + [yours]
  for month in 2..12 {
    end = 30 * month + 30
    tab.type("Month to compare", "{month}")
    expect read(tab, ".rival .figure") == models.flat_map(model => model.figures(end, 3))
    expect read(tab, ".rival .ledger") == models.map(model => ledger(model, end))
    expect read(tab, ".rival .amount")
      == models.flat_map(model => [model.reported_share(end, 30), model.month_share(end, 3, 30)])
  }

  for (month, promise) in [(0, 30), (5, 14), (8, 60), (11, 90)] {
    tab.type("Follow applicants from", month_names[month])
    tab.click("{promise} days")
    expect read(tab, ".rival .figure") == models.flat_map(model => model.figures(360, month))
    expect read(tab, ".rival .amount") == models.flat_map(model => [
      model.reported_share(360, promise),
      model.month_share(360, month, promise),
    ])
  }
}

fn typical_sentence(model: Model, day: Int, month: Int) -> Text {
  days = model.typical_wait(day, month)
  "The typical wait {if days.starts_with("at least") { "will be" } else { "was" }} {days}."
}

fn share_sentence(model: Model, day: Int, month: Int, promise: Int) -> Text {
  share = model.month_share(day, month, promise)
  verb = if share.starts_with("between") { "will have been" } else { "were" }
  "Of {month_names[month]}’s applicants, {share} {verb} answered within {promise} days."
}

test "the notices agree with the model, and call a month finished only if it is" {
  set_time_limit(2m)
  year = each(0..years.size)
  tab = open_page("/?year={years[year]}")
  (model, today) = model_of(years[year])
  promise = promises[(year + 2) % promises.size]
  tab.click("{promise} days")
  longest = model.open(today)[0]
  unfinished = longest.arrived / 30
  reported = model.reported_share(today, promise)
  late = match how_many("Late", model.open(today), today, promise) {
    0 => "None of them is late yet"
    1 => "1 of them is already late"
    count => "{count} of them are already late"
  }

  expect read(tab, ".boast") == [spell(model.headline(today))]
  expect read(tab, ".notice .kept") == ["{reported} answered within {promise} days"]
  expect read(tab, ".notice dd") == [
    "We answered {model.just_closed(today).size} people in the last 30 days. "
      + "They had waited {spell(model.headline(today))} on average, "
      + "and {reported} were answered within {promise} days.",
    "We have yet to answer {model.open(today).size} people. "
      + "So far they have waited {spell(model.open_age(today))} on average, "
      + "and the longest has waited {spell(longest.waited(today))}. "
      + "{late} on our promise of {promise} days.",
    "Everyone who applied in {month_names[unfinished - 1]} has an answer, "
      + "after {model.eventual_wait(today, unfinished - 1)} on average. "
      + "{typical_sentence(model, today, unfinished - 1)} "
      + "{share_sentence(model, today, unfinished - 1, promise)} "
      + "We haven’t finished with {month_names[unfinished]}, "
      + "whose average will be {model.eventual_wait(today, unfinished)}. "
      + "{typical_sentence(model, today, unfinished)} "
      + share_sentence(model, today, unfinished, promise),
  ]
}

test "each frame of a month shows the figures of the day that its bars have reached" {
  set_time_limit(2m)
  tab = open_page("/?year=nen")
  (model, end) = model_of("nenn")
  start = end - 30
  buried = model.open(end)[0]
  tab.set_frame_rate(10)
  tab.click("Newest first")

  var days = Set<Int>()
  for _ in 0..15 {
    height = tab.attribute(css(".desk .bar[x='{buried.number}.13']"), "height")?.to_int()
    today = buried.arrived + (height else panic("the bar has no height"))
    expect read(tab, ".desk .figure") == model.figures(today, 3)
    expect read(tab, ".desk .ledger") == [ledger(model, today)]
    audit_promise(tab, model, today, 3, 30)
    days.add(today)
    wait(100ms)
  }

  expect days.has(start) and days.has(end) and days.size > 10
}

test "the books and the notices don't give a final wait while its bars are still growing" {
  set_time_limit(2m)
  tab = open_page("/?year=oooonn")
  tab.click("Open the office’s books")
  tab.set_frame_rate(10)
  tab.click("Oldest first")
  wait(200ms)  // That's five days.
  expect read(tab, ".desk .today") == ["early September"]
  expect read(tab, ".history tbody tr")[4].contains("24 days at least 85 days")
  expect read(tab, ".notice dd")[2].contains("We haven’t finished with May")
  wait(2s)
  expect read(tab, ".history tbody tr")[4].contains("24 days 94 days")
  expect read(tab, ".notice dd")[2].contains("Everyone who applied in May has an answer")
}

table Button | label: Str {
  oldest     | "Oldest first"
  newest     | "Newest first"
  easiest    | "Easiest first"
  carry_on   | "Same to year’s end"
  undo       | "Undo"
  start_over | "Start over"
}

// A year's code after a button is pressed. It's unchanged if there's nothing for the button to do.
fn code_after(code: Str, erased: Str, button: Button) -> Text {
  all_but_last = code.first_bytes(max(code.size - 1, 0))
  match button {
    :oldest | :newest | :easiest => "{code}{button.name.first_bytes(1)}".first_bytes(10)
    :carry_on => code + code[all_but_last.size..].repeat(10 - code.size)
    :undo => if erased.is_empty() { all_but_last } else { erased }
    :start_over => ""
  }
}

// How many whole months the desk's bars have been through, going by its date.
fn months_played(tab: BrowserTab) -> Int {
  date = read(tab, ".desk .today")[0]
  month = month_names.find_where(name => date.ends_with(name)) else panic("a date has a month")
  if date.starts_with("end of") { month + 1 } else { month }
}

// The comparison has to be at the end of May.
fn audit_months_played(tab: BrowserTab, code: Str) {
  (model, months) = (Model("oo{code}"), months_played(tab))
  today = 30 * months
  expect read(tab, ".desk .verdict .kicker") == ["{month_names[months - 1]}’s report"]
  expect read(tab, ".desk .stamp") == [model.verdict(today)]
  expect read(tab, ".desk .commentary")[0].ends_with(model.last_words(today))
  expect tab.count(css(".trend .line.measure-eventual .dot")) == months
  expect read(tab, ".history td.column-eventual")
    == List.filled_by(months, month => model.eventual_wait(today, month))
  expect read(tab, ".history td.column-own_share")
    == List.filled_by(months, month => model.month_share(today, month, 30))
  expect read(tab, ".yours .figure") == if today < 150 { [] } else { model.figures(150, 3) }
  if not code.is_empty() { expect read(tab, ".boast") == [spell(model.headline(today))] }
}

// A session takes seconds in a browser, so this draws a few from seeds, and takes no parameters.
test "whatever is pressed, each part that tells of the reader's office keeps pace with its bars" {
  set_time_limit(2m)
  var code = "ne", erased = "", rng = random.new(each(1, 2, 3, 4))
  var presses = Button.all[..] + Button.all
  rng.shuffle(edit presses)
  tab = open_page("/?year={code}")
  tab.click("Open the office’s books")
  tab.type("Month to compare", "4")
  for button in presses {
    (next, is_patient) = (code_after(code, erased, button), rng.below(3) == 0)
    expect tab.is_disabled(button.label) == (next == code)
    if next != code {
      tab.click(button.label)
      erased = if button == :start_over { code } else { "" }
    }

    code = next
    audit_months_played(tab, code)
    wait(if is_patient { 5s } else { 1s })
    audit_months_played(tab, code)
    if is_patient { expect months_played(tab) == 2 + code.size }
  }
}
