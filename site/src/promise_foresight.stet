// This file proves that time never makes a liar of what the page says about a promise. The page
// doesn't run any of it.
import ./bars { bars_of }
import ./foresight { answered_since, nobody_joins_or_leaves }
import ./measures { Cohort }
import ./office { Application, ClosedCase, Office }
import ./promise { Promise }
import ./share { Share, cohort_share }
import ./year { Plan, agree_before, later_days_continue, office_on }

// Everyone keeps their bar, and nobody who was in time or late has changed sides.
spec fn sides_are_kept(promise: Promise, earlier: Office, later: Office) -> Bool {
  (then, now) = (bars_of(earlier), bars_of(later))
  then.size <= now.size and every place in 0..then.size {
    now[place].application == then[place].application
      and (promise.standing(then[place]) == :undecided
        or promise.standing(now[place]) == promise.standing(then[place]))
  }
}

// A range only narrows, the final share lies within it, and a single figure never changes.
spec fn lies_within(shown: Share, later: Share) -> Bool {
  match (shown, later) {
    (:too_early, _) => true
    (:between(low, high), :between(later_low, later_high)) =>
      low <= later_low and later_high <= high
    (:between(low, high), :percent(share)) => low <= share <= high
    else => later == shown
  }
}

// This covers any two days as the page runs them, whatever orders the reader gives in between.
pub proof fn shares_across_the_year(
  day: Int,
  plan: Plan,
  later_day: Int,
  later_plan: Plan,
  promise: Promise,
  cohort: Cohort,
) {
  require 0 <= day <= later_day <= 30 * later_plan.size, agree_before(day, plan, later_plan)

  spec earlier = office_on(day, plan)
  spec later = office_on(later_day, later_plan)
  claim sides_are_kept(promise, earlier, later)
  claim lies_within(cohort_share(earlier, cohort, promise), cohort_share(later, cohort, promise))

  prove day <= 30 * plan.size  // So neither office stops short of its day.
  later_days_continue(day, plan, later_day, later_plan)
  nobody_changes_sides(earlier, later, promise)
  a_range_only_narrows(earlier, later, promise, cohort)
}

// These two cover any arrivals and any orders, since all that an office can do continues it.
pub proof fn nobody_changes_sides(earlier: Office, later: Office, promise: Promise) {
  require later.continues(earlier)
  claim sides_are_kept(promise, earlier, later)
}

pub proof fn a_range_only_narrows(
  earlier: Office,
  later: Office,
  promise: Promise,
  cohort: Cohort,
) {
  require later.continues(earlier)
  claim lies_within(cohort_share(earlier, cohort, promise), cohort_share(later, cohort, promise))

  if earlier.today >= cohort.month.end() { both_sides_only_grow(earlier, later, promise, cohort) }
}

proof fn both_sides_only_grow(earlier: Office, later: Office, promise: Promise, cohort: Cohort) {
  require later.continues(earlier), earlier.today >= cohort.month.end()

  spec then = promise.tally(earlier, cohort)
  spec now = promise.tally(later, cohort)
  claim now.applied == then.applied and now.in_time >= then.in_time and now.late >= then.late

  (day, answered) = (earlier.today, answered_since(earlier, later))
  nobody_joins_or_leaves(
    earlier,
    later,
    cohort,
    application => Int(has_time_left(application, day, promise, cohort)),
  )
  prove in_time(later.closed, promise, cohort)
    == in_time(earlier.closed, promise, cohort) + in_time(answered, promise, cohort)

  // Whoever has made it since, or still could, was among those who could then.
  prove then.undecided
    == answered.count(case => has_time_left(case.application, day, promise, cohort))
      + later.open.count(application => has_time_left(application, day, promise, cohort))
  prove in_time(answered, promise, cohort)
    <= answered.count(case => has_time_left(case.application, day, promise, cohort))
  prove now.undecided
    <= later.open.count(application => has_time_left(application, day, promise, cohort))
}

spec fn in_time(cases: [ClosedCase], promise: Promise, cohort: Cohort) -> Int {
  cases.count(
    case => cohort.has(case.application) and case.closed - case.application.arrived <= promise.days
  )
}

spec fn has_time_left(
  application: Application,
  day: Int,
  promise: Promise,
  cohort: Cohort,
) -> Bool {
  cohort.has(application) and day - application.arrived < promise.days
}
