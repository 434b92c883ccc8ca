// This file proves that time never makes a liar of a month's eventual wait. The page doesn't run
// any of it.
import ./calendar { Month }
import ./lens { Measure, Reading }
import ./measures { EventualWait, applicants, applied_in, days_until, days_waited, eventual_wait }
import ./office { Office }
import ./year { Plan, agree_before, later_days_continue, office_on }

// A wait that was called known never changes, and an "at least" is never undercut.
spec fn stays_true(said: EventualWait, later: EventualWait) -> Bool {
  match (said, later) {
    (:too_early, _) => true
    (:at_least(floor), :at_least(average) | :known(average)) =>
      average.cases == floor.cases and average.total_days >= floor.total_days
    else => later == said
  }
}

// The same, in the whole days that the reader sees.
spec fn still_reads_true(shown: Reading, later: Reading) -> Bool {
  match (shown, later) {
    (:too_early, _) => true
    (:at_least(floor), :at_least(days) | :days(days)) => days >= floor
    else => later == shown
  }
}

// This covers any two days as the page runs them, whatever orders the reader gives in between.
pub proof fn across_the_year(day: Int, plan: Plan, later_day: Int, later_plan: Plan, month: Month) {
  require 0 <= day <= later_day <= 30 * later_plan.size, agree_before(day, plan, later_plan)

  spec earlier = office_on(day, plan)
  spec later = office_on(later_day, later_plan)
  claim stays_true(eventual_wait(earlier, month), eventual_wait(later, month))
  claim still_reads_true(Measure.eventual.read(earlier, month), Measure.eventual.read(later, month))

  prove day <= 30 * plan.size  // So neither office stops short of its day.
  later_days_continue(day, plan, later_day, later_plan)
  across_any_time(earlier, later, month)
}

// This covers any arrivals and any orders, since all that an office can do continues it.
pub proof fn across_any_time(earlier: Office, later: Office, month: Month) {
  require later.continues(earlier)
  claim stays_true(eventual_wait(earlier, month), eventual_wait(later, month))
  claim still_reads_true(Measure.eventual.read(earlier, month), Measure.eventual.read(later, month))

  if earlier.today >= month.end() { the_same_people_wait_longer(earlier, later, month) }
}

proof fn the_same_people_wait_longer(earlier: Office, later: Office, month: Month) {
  require later.continues(earlier), earlier.today >= month.end()
  claim applicants(later, month) == applicants(earlier, month)
  claim days_waited(later, month) >= days_waited(earlier, month)
  claim if applied_in(month, earlier.open) == 0 {
    applied_in(month, later.open) == 0 and days_waited(later, month) == days_waited(earlier, month)
  }

  then = earlier.today
  newcomers = later.received[earlier.received.size..]
  answered = later.closed[earlier.closed.size..]
  prove later.received == earlier.received + newcomers
  prove later.closed == earlier.closed + answered

  // The month was over, so none of the newcomers belongs to it.
  prove every application in newcomers { not month.has(application.arrived) }
  prove applied_in(month, later.received) == applied_in(month, earlier.received)
  prove later.received.sum(application => days_until(then, application, month))
    == earlier.received.sum(application => days_until(then, application, month))
  closed_and_open_add_up(earlier, month, then)
  closed_and_open_add_up(later, month, then)

  // Whoever was waiting then has been answered since, or is waiting still.
  prove applied_in(month, earlier.open)
    == answered.count(case => month.has(case.application.arrived)) + applied_in(month, later.open)
  prove answered.sum(case => days_until(case.closed, case.application, month))
    >= answered.sum(case => days_until(then, case.application, month))
  prove later.open.sum(application => days_until(later.today, application, month))
    >= later.open.sum(application => days_until(then, application, month))
}

proof fn closed_and_open_add_up(office: Office, month: Month, day: Int) {
  claim applicants(office, month) == applied_in(month, office.received)
  claim office.received.sum(application => days_until(day, application, month))
    == office.closed.sum(case => days_until(day, case.application, month))
      + office.open.sum(application => days_until(day, application, month))
}
