// The three waiting times that one office can honestly report.
import ./average { Average, average_of }
import ./calendar { Month, days_in_month }
import ./office { Application, Difficulty, Office }

// The label is its name in the books.
pub table Measure | label: Str {
  headline        | "Headline"
  open_age        | "Age of open cases"
  eventual        | "Eventual wait"
}

pub fn Measure.title(self, month: Month) -> Text {
  match self {
    :headline => "The headline"
    :open_age => "Still waiting"
    :eventual => "{month.label}’s applicants"
  }
}

// The average wait of the cases that closed in the last 30 days. This is the published figure.
pub fn headline(office: Office) -> Average? {
  spec counted = office.closed.filter(case => office.today - case.closed < 30)
  claim (result is none) == counted.is_empty()
  claim if result is some(average) {
    average.cases == counted.size
      and average.total_days == counted.sum(case => case.closed - case.application.arrived)
  }

  recent = office.closed.filter(case => is_recent(case.closed, office.today))
  average_of(recent.sum(case => case.wait()), recent.size)
}

pub fn is_recent(closed: Int, today: Int) -> Bool { closed > today - days_in_month }

// How long the open cases have waited so far, on average.
pub fn open_age(office: Office) -> Average? {
  claim (result is none) == office.open.is_empty()
  claim if result is some(average) {
    average.cases == office.open.size
      and average.total_days == office.open.sum(application => office.today - application.arrived)
  }

  average_of(office.open.sum(application => office.age(application)), office.open.size)
}

// A month's applicants, or just those with one kind of case.
pub data Cohort { month: Month, kind: Difficulty? = none }

pub fn Cohort.has(self, application: Application) -> Bool {
  // The measures and their claims share this, so it says separately whom it must take in.
  claim result
    == (application.arrived >= 0
      and application.arrived / 30 == Int(@month)
      and (@kind is none or @kind == application.difficulty))

  @month.has(application.arrived) and (@kind else application.difficulty) == application.difficulty
}

// What can be said today about the average wait that a cohort will end up with.
pub type EventualWait = too_early | nobody_applied | at_least(Average) | known(Average)

pub fn eventual_wait(office: Office, cohort: Cohort) -> EventualWait {
  spec is_anyone_waiting = applied_in(cohort, office.open) > 0
  claim (result is :too_early) == (office.today < cohort.month.end())
  claim if result is :nobody_applied { applicants(office, cohort) == 0 }

  // Unfinished cases are never treated as having a known final wait.
  claim if result is :known(_) { not is_anyone_waiting }
  claim if result is :at_least(_) { is_anyone_waiting }
  claim if result is :at_least(average) | :known(average) {
    average.cases == applicants(office, cohort)
      and average.total_days == days_waited(office, cohort)
  }

  // Even "at least" could be wrong before the month is out, as a latecomer may be served quickly.
  if office.today < cohort.month.end() { return :too_early }

  closed = office.closed.filter(case => cohort.has(case.application))
  open = office.open.filter(application => cohort.has(application))
  days = closed.sum(case => case.wait()) + open.sum(application => office.age(application))
  so_far = average_of(days, closed.size + open.size) else return :nobody_applied
  if open.is_empty() { :known(so_far) } else { :at_least(so_far) }
}

pub spec fn applied_in(cohort: Cohort, applications: [Application]) -> Int {
  applications.count(application => cohort.has(application))
}

pub spec fn applicants(office: Office, cohort: Cohort) -> Int {
  office.closed.count(case => cohort.has(case.application)) + applied_in(cohort, office.open)
}

pub proof fn nobody_is_left_out(office: Office, cohort: Cohort) {
  claim applicants(office, cohort) == applied_in(cohort, office.received)
}

// All the days that a cohort has waited so far.
pub spec fn days_waited(office: Office, cohort: Cohort) -> Int {
  office.closed.sum(case => days_until(case.closed, case.application, cohort))
    + office.open.sum(application => days_until(office.today, application, cohort))
}

pub spec fn days_until(day: Int, application: Application, cohort: Cohort) -> Int {
  if cohort.has(application) { day - application.arrived } else { 0 }
}
