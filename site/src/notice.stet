// What a portal could tell its applicants, with each figure saying whom it's about.
import ./calendar { Month }
import ./measures { Cohort, Measure, applied_in, eventual_wait, headline, open_age }
import ./office { Office }
import ./promise { Promise }
import ./reading { measure_reading, reading_of }
import ./share { cohort_share, reported_share }
import ./typical { typical_wait }
import ./words { days_in_words, people }

pub fn notice(measure: Measure, office: Office, promise: Promise) -> Text {
  match measure {
    :headline => about_closed(office, promise)
    :open_age => about_open(office, promise)
    :eventual => about_months(office, promise)
  }
}

fn about_closed(office: Office, promise: Promise) -> Text {
  recent = headline(office) else return "We answered nobody in the last 30 days."
  "We answered {people(recent.cases)} in the last 30 days. "
    + "They had waited {days_in_words(recent.rounded())} on average, "
    + "and {reported_share(office, promise).in_words()} were answered within {promise.days} days."
}

fn about_open(office: Office, promise: Promise) -> Text {
  ages = office.open.map(application => office.age(application))
  longest = ages.max() else return "Nobody is waiting for an answer."
  "We have yet to answer {people(ages.size)}. "
    + "So far they have waited {reading_of(open_age(office)).in_words()} on average, "
    + "and the longest has waited {days_in_words(longest)}. "
    + "{how_many_are_late(promise.late_in_pile(office))} on our promise of {promise.days} days."
}

table how_many_are_late(late: Int) -> Text {
  0    => "None of them is late yet"
  1    => "1 of them is already late"
  else => "{late} of them are already late"
}

fn about_months(office: Office, promise: Promise) -> Text {
  months_to_tell_of(office).filter_map(month => about_month(office, month, promise)).join(" ")
}

// Returns the first month that's unfinished, and the one before it. The latest finished month
// would flatter an office that takes the newest first.
fn months_to_tell_of(office: Office) -> List<Month> {
  // While anyone from a past month is waiting, the notice owns up to the earliest such month.
  claim every month: Month {
    if is_overdue(month, office) {
      any told in result { is_overdue(told, office) and Int(told) <= Int(month) }
    }
  }

  unfinished = Month.all.find_where(
    month => eventual_wait(office, Cohort { month }) is :at_least(_) | :too_early
  ) else Month.all.size
  Month.all.filter(month => unfinished - 1 <= Int(month) <= unfinished)
}

spec fn is_overdue(month: Month, office: Office) -> Bool {
  month.end() <= office.today and applied_in(Cohort { month }, office.open) > 0
}

fn about_month(office: Office, month: Month, promise: Promise) -> Text? {
  reading = measure_reading(:eventual, office, month)
  wait = match reading {
    :days(_) =>
      "Everyone who applied in {month.label} has an answer, after {reading.in_words()} on average."
    :at_least(_) =>
      "We haven’t finished with {month.label}, whose average will be {reading.in_words()}."
    :nobody | :too_early => return none
  }

  typical = typical_wait(office, Cohort { month })
  tense = if typical is :at_least(_) { "will be" } else { "was" }
  share = cohort_share(office, Cohort { month }, promise)
  verb = if share is :between(_, _) { "will have been" } else { "were" }
  "{wait} The typical wait {tense} {typical.in_words()}. "
    + "Of {month.label}’s applicants, {share.in_words()} {verb} answered within {promise.days} days."
}
