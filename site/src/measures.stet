// The three waiting times that one office can honestly report.
import ./average { Average, average_of }
import ./calendar { Month, days_in_month }
import ./office { Application, Office }

// The average wait of the cases that closed in the last 30 days. This is the published figure.
pub fn headline(office: Office) -> Average? {
  spec counted = office.closed.filter(case => office.today - case.closed < 30)
  claim (result is none) == counted.is_empty()
  claim if result is some(average) {
    average.cases == counted.size
      and average.total_days == counted.sum(case => case.closed - case.application.arrived)
  }

  recent = office.closed.filter(case => is_recent(case.closed, office.today))
  average_of(recent.sum(case => case.wait()), recent.size)
}

pub fn is_recent(closed: Int, today: Int) -> Bool { closed > today - days_in_month }

// How long the open cases have waited so far, on average.
pub fn open_age(office: Office) -> Average? {
  claim (result is none) == office.open.is_empty()
  claim if result is some(average) {
    average.cases == office.open.size
      and average.total_days == office.open.sum(application => office.today - application.arrived)
  }

  average_of(office.open.sum(application => office.age(application)), office.open.size)
}

// What can be said today about the average wait that a month's applicants will end up with.
pub type EventualWait = too_early | nobody_applied | at_least(Average) | known(Average)

pub fn eventual_wait(office: Office, month: Month) -> EventualWait {
  spec is_anyone_waiting = applied_in(month, office.open) > 0
  claim (result is :too_early) == (office.today < month.end())
  claim if result is :nobody_applied { applicants(office, month) == 0 }

  // Unfinished cases are never treated as having a known final wait.
  claim if result is :known(_) { not is_anyone_waiting }
  claim if result is :at_least(_) { is_anyone_waiting }
  claim if result is :at_least(average) | :known(average) {
    average.cases == applicants(office, month) and average.total_days == days_waited(office, month)
  }

  // Even "at least" could be wrong before the month is out, as a latecomer may be served quickly.
  if office.today < month.end() { return :too_early }

  closed = office.closed.filter(case => month.has(case.application.arrived))
  open = office.open.filter(application => month.has(application.arrived))
  days = closed.sum(case => case.wait()) + open.sum(application => office.age(application))
  so_far = average_of(days, closed.size + open.size) else return :nobody_applied
  if open.is_empty() { :known(so_far) } else { :at_least(so_far) }
}

pub spec fn applied_in(month: Month, applications: [Application]) -> Int {
  applications.count(application => month.has(application.arrived))
}

pub spec fn applicants(office: Office, month: Month) -> Int {
  office.closed.count(case => month.has(case.application.arrived)) + applied_in(month, office.open)
}

// All the days that a month's applicants have waited so far.
pub spec fn days_waited(office: Office, month: Month) -> Int {
  office.closed.sum(case => days_until(case.closed, case.application, month))
    + office.open.sum(application => days_until(office.today, application, month))
}

pub spec fn days_until(day: Int, application: Application, month: Month) -> Int {
  if month.has(application.arrived) { day - application.arrived } else { 0 }
}
