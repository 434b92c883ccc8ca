// The typical wait, which is the median.
import ./measures { Cohort, applied_in, nobody_is_left_out }
import ./office { Office }
import ./reading { Reading }

// An open case counts for its days so far. Those can only grow, so the middle one is "at least",
// until half of the cohort have been answered within it.
pub fn typical_wait(office: Office, cohort: Cohort) -> Reading {
  spec applied = applied_in(cohort, office.received)
  claim (result == :too_early) == (office.today < cohort.month.end())
  claim (result == :nobody) == (office.today >= cohort.month.end() and applied == 0)

  // Half of them or more have waited no longer than this, which isn't true of a day less.
  claim if result is :days(days) | :at_least(days) {
    2 * waited_at_most(days - 1, office, cohort) < applied
      and applied <= 2 * waited_at_most(days, office, cohort)
  }

  // Unfinished cases are never treated as having a known final wait.
  claim if result is :days(days) { 2 * answered_within(days, office, cohort) >= applied }
  claim if result is :at_least(days) {
    2 * answered_within(days, office, cohort) < applied and applied_in(cohort, office.open) > 0
  }

  if office.today < cohort.month.end() { return :too_early }

  waits = waits_so_far(office, cohort)
  middle = middle_of(waits) else return :nobody
  prove waits.count(wait => wait <= middle) == waited_at_most(middle, office, cohort)
  answered = office.closed.count(case => cohort.has(case.application) and case.wait() <= middle)
  prove answered == answered_within(middle, office, cohort)
  if 2 * answered >= waits.size { :days(middle) } else { :at_least(middle) }
}

fn waits_so_far(office: Office, cohort: Cohort) -> List<Int> {
  claim result.size == applied_in(cohort, office.received)
  claim every days: Int {
    result.count(wait => wait <= days) == waited_at_most(days, office, cohort)
  }

  closed = office.closed.filter(case => cohort.has(case.application))
  open = office.open.filter(application => cohort.has(application))
  proof nobody_is_left_out(office, cohort)
  closed.map(case => case.wait()) + open.map(application => office.age(application))
}

// If there are two in the middle, it's the shorter.
fn middle_of(waits: [Int]) -> Int? {
  claim (result is none) == waits.is_empty()
  claim if result is some(middle) {
    2 * waits.count(wait => wait < middle) < waits.size
      and waits.size <= 2 * waits.count(wait => wait <= middle)
  }

  if waits.is_empty() { return none }

  (in_order, place) = (waits.sorted(), (waits.size - 1) / 2)
  middle = in_order[place]

  // Only those before its place can be shorter.
  prove in_order[place..].count(wait => wait < middle) == 0
  middle
}

pub spec fn answered_within(days: Int, office: Office, cohort: Cohort) -> Int {
  office.closed.count(
    case => cohort.has(case.application) and case.closed - case.application.arrived <= days
  )
}

// This takes in those who are still waiting, by their days so far.
pub spec fn waited_at_most(days: Int, office: Office, cohort: Cohort) -> Int {
  answered_within(days, office, cohort) + office.open.count(
    application => cohort.has(application) and office.today - application.arrived <= days
  )
}
