// A second office for the tests to compare with, written from README.md's rules. It shares only the
// text of the post with the real one, so keep it from calling any of that code.
//
// The real office steps from day to day, and moves applications between lists. This one goes from
// case to case to give each its closing date, and then works out any day's figures from the dates.
import ./year { post }

// `closed` is none for a case that the clerk hadn't begun when the plan ran out.
pub data Case { number: Int, arrived: Int, work: Int, closed: Int? = none }

pub fn Case.is_open(self, day: Int) -> Bool { not (@closed is some(closed) and closed <= day) }
pub fn Case.waited(self, day: Int) -> Int { min(@closed else day, day) - @arrived }

pub type Model { cases: List<Case> }

// The plan has a letter for each month from January: o for oldest, n for newest or e for easiest.
pub fn Model.new(plan: Str) -> Model {
  var cases = applications(), day = 0
  while day < 30 * plan.size {
    waiting = cases.filter(case => case.arrived <= day and case.closed is none)
    if waiting.min_by(case => (priority(case, plan[day / 30]), case.number)) is some(next) {
      day += next.work
      cases[next.number].closed = day
    } else {
      day += 1
    }
  }

  Model { cases }
}

fn applications() -> List<Case> {
  var cases = List<Case>()
  for month, line in post.lines() {
    for day, word in line.split(' ').list() {
      for letter in word.replace(".", "").bytes {
        cases.push(Case { number: cases.size, arrived: 30 * month + day, work: work_for(letter) })
      }
    }
  }

  cases
}

fn work_for(letter: u8) -> Int {
  match letter {
    's' => 1
    'r' => 2
    't' => 5
    else => panic("the post has a letter that isn't a difficulty")
  }
}

fn priority(case: Case, letter: u8) -> Int {
  match letter {
    'o' => case.arrived
    'n' => -case.arrived
    'e' => case.work
    else => panic("the plan has a letter that isn't an order")
  }
}

pub fn Model.received(self, day: Int) -> List<Case> { @cases.filter(case => case.arrived < day) }

pub fn Model.open(self, day: Int) -> List<Case> { @received(day).filter(case => case.is_open(day)) }

pub fn Model.closed(self, day: Int) -> List<Case> { @cases.filter(case => not case.is_open(day)) }

pub fn Model.just_closed(self, day: Int) -> List<Case> {
  @closed(day).filter(case => case.is_open(day - 30))
}

// January is month 0. `work` picks one kind of case, by its days of work.
pub fn Model.applicants(self, day: Int, month: Int, work: Int? = none) -> List<Case> {
  @received(day).filter(case => case.arrived / 30 == month and (work is none or work == case.work))
}

fn mean_wait(cases: [Case], day: Int) -> F64? {
  if cases.is_empty() { return none }
  F64(cases.sum(case => case.waited(day))) / F64(cases.size)
}

fn nearest_day(days: F64?) -> Int? { (try days).round().to_int() }

pub fn Model.headline(self, day: Int) -> Int? { nearest_day(mean_wait(@just_closed(day), day)) }
pub fn Model.open_age(self, day: Int) -> Int? { nearest_day(mean_wait(@open(day), day)) }

pub fn Model.eventual_wait(self, day: Int, month: Int, work: Int? = none) -> Text {
  if day / 30 <= month { return "too early to say" }

  applicants = @applicants(day, month, work)
  so_far = mean_wait(applicants, day)
  if so_far is some(days) and applicants.any(case => case.is_open(day)) {
    "at least {spell(days.floor().to_int())}"
  } else {
    spell(nearest_day(so_far))
  }
}

// This strikes out the longest and the shortest in turn, until one is left.
fn last_one_left(take waits: List<Int>) -> Int? {
  for turn in 1..waits.size {
    extreme = try if turn % 2 == 1 { waits.max() } else { waits.min() }
    _ = waits.remove(try waits.find(extreme))
  }

  waits.first()
}

// It's known if it would be the same whether the open cases closed now or took for ever.
pub fn Model.typical_wait(self, day: Int, month: Int, work: Int? = none) -> Text {
  if day / 30 <= month { return "too early to say" }

  cases = @applicants(day, month, work)
  soonest = last_one_left(cases.map(case => case.waited(day)))
  latest = last_one_left(cases.map(case => if case.is_open(day) {
    Int.max_value()
  } else {
    case.waited(day)
  }))

  if soonest == latest { spell(soonest) } else { "at least {spell(soonest)}" }
}

// The three measures, in the page's words and order.
pub fn Model.figures(self, day: Int, month: Int) -> List<Text> {
  [spell(@headline(day)), spell(@open_age(day)), @eventual_wait(day, month)]
}

pub fn spell(days: Int?) -> Text {
  count = days else return "no one to count"
  if count == 1 { "1 day" } else { "{count} days" }
}

// The verdict on the month that ends on this day.
pub fn Model.verdict(self, day: Int) -> Text {
  headline = change(@headline(day - 30), @headline(day)) else return "Nothing to compare yet"
  age = change(@open_age(day - 30), @open_age(day)) else 0
  if headline < 0 {
    if age > 0 { return "Misleading improvement" }
    if age < 0 { "Better on both counts" } else { "Headline down" }
  } else if headline > 0 {
    if age > 0 { return "Worse on both counts" }
    if age < 0 { "Headline up, pile younger" } else { "Headline up" }
  } else {
    if age > 0 { "Headline level, pile older" } else { "Headline level" }
  }
}

fn change(from: Int?, to: Int?) -> Int? { (try to) - (try from) }

// How the report on the month that ends on this day should end.
pub fn Model.last_words(self, day: Int) -> Text {
  (was, now) = (@open(day - 30).size, @open(day).size)
  cases = if now == 1 { "1 case" } else { "{now} cases" }
  if now > was { return "The pile grew from {was} to {cases}." }
  if now < was { return "The pile shrank from {was} to {cases}." }
  if now > 0 { "The pile stayed at {cases}." } else { "Nobody is waiting." }
}

// This goes by the case's deadline, where the real office goes by its wait.
pub fn Case.standing(self, day: Int, promise: Int) -> Text {
  deadline = @arrived + promise
  if not @is_open(min(day, deadline)) { return "In time" }
  if day < deadline { "Can’t tell yet" } else { "Late" }
}

pub fn how_many(standing: Str, cases: [Case], day: Int, promise: Int) -> Int {
  cases.count(case => case.standing(day, promise) == standing)
}

fn share_in_time(cases: [Case], day: Int, promise: Int) -> Text {
  if cases.is_empty() { return "no one to count" }

  worst = how_many("In time", cases, day, promise)
  best = cases.size - how_many("Late", cases, day, promise)
  low = (F64(100 * worst) / F64(cases.size)).floor().to_fixed(0)
  high = (F64(100 * best) / F64(cases.size)).ceil().to_fixed(0)
  if worst == best { "{low}%" } else { "between {low}% and {high}%" }
}

pub fn Model.reported_share(self, day: Int, promise: Int) -> Text {
  share_in_time(@just_closed(day), day, promise)
}

pub fn Model.month_share(self, day: Int, month: Int, promise: Int, work: Int? = none) -> Text {
  if day / 30 <= month { return "too early to say" }
  share_in_time(@applicants(day, month, work), day, promise)
}

// The rows for Simple, Routine, Tangled and All, without their names.
pub fn Model.breakdown(self, day: Int, month: Int, promise: Int) -> List<Text> {
  [some(1), some(2), some(5), none].map(work => {
    cases = @applicants(day, month, work)
    counts = ["In time", "Late", "Can’t tell yet"].map(
      standing => "{how_many(standing, cases, day, promise)}"
    )

    share = @month_share(day, month, promise, work)
    waits = "{@eventual_wait(day, month, work)} {@typical_wait(day, month, work)}"
    "{cases.size} {counts.join(" ")} {share} {waits}"
  })
}

// January begins "t s r . . s", and these dates were worked out by hand.
test "the model's first week" {
  first_week = ["o", "n", "e"].map(plan => Model(plan).received(7).filter_map(case => case.closed))
  expect first_week == [[5, 6, 8, 9], [5, 12, 8, 6], [5, 6, 9, 7]]
}
