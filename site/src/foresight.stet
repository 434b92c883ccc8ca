// This file proves that time never makes a liar of the eventual wait of a month's applicants, or of
// one kind of them. The page doesn't run any of it.
import ./measures {
  Cohort, EventualWait, applicants, applied_in, days_until, days_waited, eventual_wait,
}
import ./office { Office }
import ./reading { Reading, eventual_reading }
import ./year { Plan, agree_before, later_days_continue, office_on }

// A wait that was called known never changes, and an "at least" is never undercut.
spec fn stays_true(said: EventualWait, later: EventualWait) -> Bool {
  match (said, later) {
    (:too_early, _) => true
    (:at_least(floor), :at_least(average) | :known(average)) =>
      average.cases == floor.cases and average.total_days >= floor.total_days
    else => later == said
  }
}

// The same, in the whole days that the reader sees.
pub spec fn still_reads_true(shown: Reading, later: Reading) -> Bool {
  match (shown, later) {
    (:too_early, _) => true
    (:at_least(floor), :at_least(days) | :days(days)) => days >= floor
    else => later == shown
  }
}

// This covers any two days as the page runs them, whatever orders the reader gives in between.
pub proof fn across_the_year(
  day: Int,
  plan: Plan,
  later_day: Int,
  later_plan: Plan,
  cohort: Cohort,
) {
  require 0 <= day <= later_day <= 30 * later_plan.size, agree_before(day, plan, later_plan)

  spec earlier = office_on(day, plan)
  spec later = office_on(later_day, later_plan)
  claim stays_true(eventual_wait(earlier, cohort), eventual_wait(later, cohort))
  claim still_reads_true(eventual_reading(earlier, cohort), eventual_reading(later, cohort))

  prove day <= 30 * plan.size  // So neither office stops short of its day.
  later_days_continue(day, plan, later_day, later_plan)
  across_any_time(earlier, later, cohort)
}

// This covers any arrivals and any orders, since all that an office can do continues it.
pub proof fn across_any_time(earlier: Office, later: Office, cohort: Cohort) {
  require later.continues(earlier)
  claim stays_true(eventual_wait(earlier, cohort), eventual_wait(later, cohort))
  claim still_reads_true(eventual_reading(earlier, cohort), eventual_reading(later, cohort))

  if earlier.today >= cohort.month.end() { the_same_people_wait_longer(earlier, later, cohort) }
}

proof fn the_same_people_wait_longer(earlier: Office, later: Office, cohort: Cohort) {
  require later.continues(earlier), earlier.today >= cohort.month.end()
  claim applicants(later, cohort) == applicants(earlier, cohort)
  claim days_waited(later, cohort) >= days_waited(earlier, cohort)
  claim if applied_in(cohort, earlier.open) == 0 {
    applied_in(cohort, later.open) == 0
      and days_waited(later, cohort) == days_waited(earlier, cohort)
  }

  then = earlier.today
  newcomers = later.received[earlier.received.size..]
  answered = later.closed[earlier.closed.size..]
  prove later.received == earlier.received + newcomers
  prove later.closed == earlier.closed + answered

  // The month was over, so none of the newcomers belongs to it.
  prove every application in newcomers { not cohort.has(application) }
  prove later.received.sum(application => days_until(then, application, cohort))
    == earlier.received.sum(application => days_until(then, application, cohort))
  closed_and_open_add_up(earlier, cohort, then)
  closed_and_open_add_up(later, cohort, then)

  // Whoever was waiting then has been answered since, or is waiting still.
  prove applied_in(cohort, earlier.open)
    == answered.count(case => cohort.has(case.application)) + applied_in(cohort, later.open)
  prove answered.sum(case => days_until(case.closed, case.application, cohort))
    >= answered.sum(case => days_until(then, case.application, cohort))
  prove later.open.sum(application => days_until(later.today, application, cohort))
    >= later.open.sum(application => days_until(then, application, cohort))

  // If nobody was waiting, there are no days left to add.
  if applied_in(cohort, earlier.open) == 0 {
    prove every case in answered { not cohort.has(case.application) }
    prove answered.sum(case => days_until(case.closed, case.application, cohort)) == 0
    prove later.open.sum(application => days_until(later.today, application, cohort)) == 0
    prove earlier.open.sum(application => days_until(then, application, cohort)) == 0
  }
}

proof fn closed_and_open_add_up(office: Office, cohort: Cohort, day: Int) {
  claim applicants(office, cohort) == applied_in(cohort, office.received)
  claim office.received.sum(application => days_until(day, application, cohort))
    == office.closed.sum(case => days_until(day, case.application, cohort))
      + office.open.sum(application => days_until(day, application, cohort))
}
