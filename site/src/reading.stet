// A wait as the page shows it, in whole days. One that isn't over is "at least", and never reads as
// final.
import ./average { Average }
import ./calendar { Month }
import ./measures { Cohort, Measure, applied_in, eventual_wait, headline, open_age }
import ./office { Office }
import ./words { days_in_words }

pub type Reading = days(Int) | at_least(Int) | nobody | too_early

pub fn reading_of(average: Average?) -> Reading {
  if average is some(found) { :days(found.rounded()) } else { :nobody }
}

// It's the average to the nearest day, where a half goes up, or else says that there's none.
pub spec fn Reading.is_nearest_to(self, exact: Average?) -> Bool {
  average = exact else return self == :nobody
  self is :days(days)
    and -average.cases <= 2 * (average.total_days - days * average.cases) < average.cases
}

pub fn measure_reading(measure: Measure, office: Office, month: Month) -> Reading {
  claim if measure == :eventual and applied_in(Cohort { month }, office.open) > 0 {
    result is not :days(_)
  }

  claim match measure {
    :headline => result.is_nearest_to(headline(office))
    :open_age => result.is_nearest_to(open_age(office))
    :eventual => result == eventual_reading(office, Cohort { month })
  }

  match measure {
    :headline => reading_of(headline(office))
    :open_age => reading_of(open_age(office))
    :eventual => eventual_reading(office, Cohort { month })
  }
}

pub fn eventual_reading(office: Office, cohort: Cohort) -> Reading {
  claim if applied_in(cohort, office.open) > 0 { result is not :days(_) }
  claim match eventual_wait(office, cohort) {
    :too_early => result == :too_early
    :nobody_applied => result == :nobody
    :known(average) => result.is_nearest_to(average)
    :at_least(so_far) =>
      result is :at_least(days) and 0 <= so_far.total_days - days * so_far.cases < so_far.cases
  }

  match eventual_wait(office, cohort) {
    :too_early => :too_early
    :nobody_applied => :nobody
    :at_least(so_far) => :at_least(so_far.rounded_down())
    :known(average) => :days(average.rounded())
  }
}

// The height at which to draw it.
pub fn Reading.level(self) -> Int? {
  match self {
    :days(days) | :at_least(days) => days
    :nobody | :too_early => none
  }
}

pub fn Reading.in_words(self) -> Text {
  // A wait that isn't over never reads like one that is.
  claim if self is :at_least(_) { result.starts_with("at least ") }

  match self {
    :days(days) => days_in_words(days)
    :at_least(days) => "at least {days_in_words(days)}"
    :nobody => "no one to count"
    :too_early => "too early to say"
  }
}
