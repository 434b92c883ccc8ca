// This file proves that time never makes a liar of the typical wait: a plain figure never changes,
// and an "at least" is never undercut. The page doesn't run any of it.
import ./foresight { answered_since, nobody_joins_or_leaves, still_reads_true }
import ./measures { Cohort, applied_in }
import ./office { Application, Office }
import ./typical { answered_within, typical_wait, waited_at_most }
import ./year { Plan, agree_before, later_days_continue, office_on }

// This covers any two days as the page runs them, whatever orders the reader gives in between.
pub proof fn typical_across_the_year(
  day: Int,
  plan: Plan,
  later_day: Int,
  later_plan: Plan,
  cohort: Cohort,
) {
  require 0 <= day <= later_day <= 30 * later_plan.size, agree_before(day, plan, later_plan)

  spec earlier = office_on(day, plan)
  spec later = office_on(later_day, later_plan)
  claim still_reads_true(typical_wait(earlier, cohort), typical_wait(later, cohort))

  prove day <= 30 * plan.size  // So neither office stops short of its day.
  later_days_continue(day, plan, later_day, later_plan)
  typical_across_any_time(earlier, later, cohort)
}

// This covers any arrivals and any orders, since all that an office can do continues it.
pub proof fn typical_across_any_time(earlier: Office, later: Office, cohort: Cohort) {
  require later.continues(earlier)
  claim still_reads_true(typical_wait(earlier, cohort), typical_wait(later, cohort))

  if earlier.today < cohort.month.end() { return }

  waits_only_grow(0, earlier, later, cohort)
  if typical_wait(earlier, cohort) is :days(was) | :at_least(was)
      and typical_wait(later, cohort) is :days(now) | :at_least(now) {
    waits_only_grow(was, earlier, later, cohort)
    waits_only_grow(now, earlier, later, cohort)
    if now < was { longer_takes_in_more(now, was - 1, earlier, cohort) }
    if now > was { longer_takes_in_more(was, now - 1, later, cohort) }
  }
}

proof fn longer_takes_in_more(fewer: Int, more: Int, office: Office, cohort: Cohort) {
  require fewer <= more
  claim waited_at_most(fewer, office, cohort) <= waited_at_most(more, office, cohort)
}

proof fn waits_only_grow(days: Int, earlier: Office, later: Office, cohort: Cohort) {
  require later.continues(earlier), earlier.today >= cohort.month.end()
  claim applied_in(cohort, later.received) == applied_in(cohort, earlier.received)
  claim answered_within(days, later, cohort) >= answered_within(days, earlier, cohort)
  claim waited_at_most(days, later, cohort) <= waited_at_most(days, earlier, cohort)

  (then, answered) = (earlier.today, answered_since(earlier, later))
  nobody_joins_or_leaves(
    earlier,
    later,
    cohort,
    application => Int(is_within(days, then, application, cohort)),
  )

  // Whoever was waiting then has been answered since, or is waiting still, and has waited longer.
  prove earlier.open.count(application => is_within(days, then, application, cohort))
    == answered.count(case => is_within(days, then, case.application, cohort))
      + later.open.count(application => is_within(days, then, application, cohort))
  prove answered.count(case => is_within(days, case.closed, case.application, cohort))
    <= answered.count(case => is_within(days, then, case.application, cohort))
  prove later.open.count(application => is_within(days, later.today, application, cohort))
    <= later.open.count(application => is_within(days, then, application, cohort))
  prove answered_within(days, later, cohort)
    == answered_within(days, earlier, cohort)
      + answered.count(case => is_within(days, case.closed, case.application, cohort))
}

spec fn is_within(days: Int, until: Int, application: Application, cohort: Cohort) -> Bool {
  cohort.has(application) and until - application.arrived <= days
}
