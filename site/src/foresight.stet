// What the proofs that time never makes a liar of a figure have in common. Each compares an office
// with a later one that continues it. The page doesn't run any of this.
import ./measures { Cohort, applied_in }
import ./office { Application, ClosedCase, Office }
import ./reading { Reading }

// A wait that was shown as plain never changes, and an "at least" is never undercut.
pub spec fn still_reads_true(shown: Reading, later: Reading) -> Bool {
  match (shown, later) {
    (:too_early, _) => true
    (:at_least(floor), :at_least(days) | :days(days)) => days >= floor
    else => later == shown
  }
}

pub spec fn answered_since(earlier: Office, later: Office) -> [ClosedCase] {
  later.closed[earlier.closed.size..]
}

// Once a month is over, nobody joins it. So whoever of it was waiting then has been answered since,
// or is waiting still, whatever `amount` is added up for each of them.
pub proof fn nobody_joins_or_leaves(
  earlier: Office,
  later: Office,
  cohort: Cohort,
  amount: fn(Application) -> Int,
) {
  require later.continues(earlier), earlier.today >= cohort.month.end()
  require every application: Application { cohort.has(application) or amount(application) == 0 }

  spec answered = answered_since(earlier, later)
  claim later.closed == earlier.closed + answered
  claim every case in answered { case.closed > earlier.today }
  claim applied_in(cohort, later.received) == applied_in(cohort, earlier.received)
  claim earlier.open.sum(application => amount(application))
    == answered.sum(case => amount(case.application))
      + later.open.sum(application => amount(application))

  newcomers = later.received[earlier.received.size..]
  prove later.received == earlier.received + newcomers

  // The month was over, so none of the newcomers belongs to it.
  prove every application in newcomers { not cohort.has(application) }

  // So it has the same people on both days, and each of them is either closed or open.
  closed_and_open_add_up(earlier, amount)
  closed_and_open_add_up(later, amount)
}

proof fn closed_and_open_add_up(office: Office, amount: fn(Application) -> Int) {
  claim office.received.sum(application => amount(application))
    == office.closed.sum(case => amount(case.application))
      + office.open.sum(application => amount(application))

  accounted_for = office.closed.map(case => case.application) + office.open
  permutation_sum(office.received, accounted_for, application => amount(application))
}
