// This file proves that time never makes a liar of the eventual wait of a month's applicants, or of
// one kind of them. The page doesn't run any of it.
import ./foresight { answered_since, nobody_joins_or_leaves, still_reads_true }
import ./measures {
  Cohort, EventualWait, applicants, applied_in, days_until, days_waited, eventual_wait,
  nobody_is_left_out,
}
import ./office { Office }
import ./reading { eventual_reading }
import ./year { Plan, agree_before, later_days_continue, office_on }

// A wait that was called known never changes, and an "at least" is never undercut.
spec fn stays_true(said: EventualWait, later: EventualWait) -> Bool {
  match (said, later) {
    (:too_early, _) => true
    (:at_least(floor), :at_least(average) | :known(average)) =>
      average.cases == floor.cases and average.total_days >= floor.total_days
    else => later == said
  }
}

// This covers any two days as the page runs them, whatever orders the reader gives in between.
pub proof fn eventual_across_the_year(
  day: Int,
  plan: Plan,
  later_day: Int,
  later_plan: Plan,
  cohort: Cohort,
) {
  require 0 <= day <= later_day <= 30 * later_plan.size, agree_before(day, plan, later_plan)

  spec earlier = office_on(day, plan)
  spec later = office_on(later_day, later_plan)
  claim stays_true(eventual_wait(earlier, cohort), eventual_wait(later, cohort))
  claim still_reads_true(eventual_reading(earlier, cohort), eventual_reading(later, cohort))

  prove day <= 30 * plan.size  // So neither office stops short of its day.
  later_days_continue(day, plan, later_day, later_plan)
  eventual_across_any_time(earlier, later, cohort)
}

// This covers any arrivals and any orders, since all that an office can do continues it.
pub proof fn eventual_across_any_time(earlier: Office, later: Office, cohort: Cohort) {
  require later.continues(earlier)
  claim stays_true(eventual_wait(earlier, cohort), eventual_wait(later, cohort))
  claim still_reads_true(eventual_reading(earlier, cohort), eventual_reading(later, cohort))

  if earlier.today >= cohort.month.end() { the_same_people_wait_longer(earlier, later, cohort) }
}

proof fn the_same_people_wait_longer(earlier: Office, later: Office, cohort: Cohort) {
  require later.continues(earlier), earlier.today >= cohort.month.end()
  claim applicants(later, cohort) == applicants(earlier, cohort)
  claim days_waited(later, cohort) >= days_waited(earlier, cohort)
  claim if applied_in(cohort, earlier.open) == 0 {
    applied_in(cohort, later.open) == 0
      and days_waited(later, cohort) == days_waited(earlier, cohort)
  }

  then = earlier.today
  answered = answered_since(earlier, later)
  nobody_joins_or_leaves(
    earlier,
    later,
    cohort,
    application => days_until(then, application, cohort),
  )
  nobody_is_left_out(earlier, cohort)
  nobody_is_left_out(later, cohort)

  // Whoever was waiting then has been answered since, or is waiting still.
  prove applied_in(cohort, earlier.open)
    == answered.count(case => cohort.has(case.application)) + applied_in(cohort, later.open)
  prove answered.sum(case => days_until(case.closed, case.application, cohort))
    >= answered.sum(case => days_until(then, case.application, cohort))
  prove later.open.sum(application => days_until(later.today, application, cohort))
    >= later.open.sum(application => days_until(then, application, cohort))

  // If nobody was waiting, there are no days left to add.
  if applied_in(cohort, earlier.open) == 0 {
    prove every case in answered { not cohort.has(case.application) }
    prove answered.sum(case => days_until(case.closed, case.application, cohort)) == 0
    prove later.open.sum(application => days_until(later.today, application, cohort)) == 0
    prove earlier.open.sum(application => days_until(then, application, cohort)) == 0
  }
}
