// A way of looking at the pile: through one measure, at those it counts or those it leaves out.
import ./average { Average }
import ./bars { Bar, bars_of }
import ./calendar { Month }
import ./measures { Cohort, applied_in, eventual_wait, headline, is_recent, open_age }
import ./office { Office }

// The label is its name in the books.
pub table Measure | label: Str {
  headline        | "Headline"
  open_age        | "Age of open cases"
  eventual        | "Eventual wait"
}

pub table Side | label: Str {
  counted      | "Counted"
  left_out     | "Left out"
}

// `month` says whose eventual wait is followed.
pub data Lens { measure: Measure, month: Month, side: Side }

pub fn Measure.title(self, month: Month) -> Text {
  match self {
    :headline => "The headline"
    :open_age => "Still waiting"
    :eventual => "{month.label}’s applicants"
  }
}

pub fn Lens.counts(self, bar: Bar, today: Int) -> Bool {
  match @measure {
    :headline => not bar.is_open and is_recent(bar.application.arrived + bar.days, today)
    :open_age => bar.is_open
    :eventual => @month.has(bar.application.arrived)
  }
}

pub fn Lens.highlights(self, bar: Bar, today: Int) -> Bool {
  @counts(bar, today) == (@side == :counted)
}

// Says in words who is highlighted.
pub fn Lens.describe(self, office: Office) -> Text {
  highlighted = bars_of(office).filter(bar => @highlights(bar, office.today))
  open = highlighted.count(bar => bar.is_open)
  closed = highlighted.size - open
  match (@measure, @side) {
    (:headline, :counted) => "{people(closed)} answered in the last 30 days"
    (:headline, :left_out) => "{people(open)} still waiting, and {closed} answered earlier"
    (:open_age, :counted) => "{people(open)} still waiting, up to today"
    (:open_age, :left_out) => "{people(closed)} already answered, and any wait still to come"
    (:eventual, :counted) =>
      "{people(open + closed)} who applied in {@month.label}, {open} still waiting"
    (:eventual, :left_out) =>
      "{people(open + closed)} who applied in other months, {open} still waiting"
  }
}

pub fn people(count: Int) -> Text { count.with_noun("person", "people") }

// A measure as the page shows it, in whole days.
pub type Reading = days(Int) | at_least(Int) | nobody | too_early

pub fn reading_of(average: Average?) -> Reading {
  if average is some(found) { :days(found.rounded()) } else { :nobody }
}

// It's the average to the nearest day, where a half goes up, or else says that there's none.
pub spec fn Reading.is_nearest_to(self, exact: Average?) -> Bool {
  average = exact else return self == :nobody
  self is :days(days)
    and -average.cases <= 2 * (average.total_days - days * average.cases) < average.cases
}

pub fn Measure.read(self, office: Office, month: Month) -> Reading {
  claim if self == :eventual and applied_in(Cohort { month }, office.open) > 0 {
    result is not :days(_)
  }

  claim match self {
    :headline => result.is_nearest_to(headline(office))
    :open_age => result.is_nearest_to(open_age(office))
    :eventual => result == eventual_reading(office, Cohort { month })
  }

  match self {
    :headline => reading_of(headline(office))
    :open_age => reading_of(open_age(office))
    :eventual => eventual_reading(office, Cohort { month })
  }
}

pub fn eventual_reading(office: Office, cohort: Cohort) -> Reading {
  claim if applied_in(cohort, office.open) > 0 { result is not :days(_) }
  claim match eventual_wait(office, cohort) {
    :too_early => result == :too_early
    :nobody_applied => result == :nobody
    :known(average) => result.is_nearest_to(average)
    :at_least(so_far) =>
      result is :at_least(days) and 0 <= so_far.total_days - days * so_far.cases < so_far.cases
  }

  match eventual_wait(office, cohort) {
    :too_early => :too_early
    :nobody_applied => :nobody
    :at_least(so_far) => :at_least(so_far.rounded_down())
    :known(average) => :days(average.rounded())
  }
}

// The height at which to draw it.
pub fn Reading.level(self) -> Int? {
  match self {
    :days(days) | :at_least(days) => days
    :nobody | :too_early => none
  }
}

pub fn Reading.in_words(self) -> Text {
  // A wait that isn't over never reads like one that is.
  claim if self is :at_least(_) { result.starts_with("at least ") }

  match self {
    :days(days) => days_in_words(days)
    :at_least(days) => "at least {days_in_words(days)}"
    :nobody => "no one to count"
    :too_early => "too early to say"
  }
}

pub fn days_in_words(days: Int) -> Text { days.with_noun("day", "days") }
