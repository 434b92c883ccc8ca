// This file proves that time never makes a liar of `eventual_wait`. An office changes in just two
// ways, and what it has said stays true after each. The page doesn't run any of it.
import ./calendar { Month }
import ./measures { EventualWait, applicants, applied_in, days_until, days_waited, eventual_wait }
import ./office { Application, Difficulty, Office, Order }

// A wait that was called known never changes, and an "at least" is never undercut.
spec fn stays_true(said: EventualWait, later: EventualWait) -> Bool {
  match (said, later) {
    (:too_early, _) => true
    (:at_least(floor), :at_least(average) | :known(average)) =>
      average.cases == floor.cases and average.total_days >= floor.total_days
    else => later == said
  }
}

pub fn across_an_arrival(
  take office: Office,
  month: Month,
  difficulty: Difficulty,
) -> (EventualWait, EventualWait) {
  claim stays_true(result.0, result.1)

  said = eventual_wait(office, month)
  office.receive(difficulty)
  (said, eventual_wait(office, month))
}

pub fn across_a_day(
  take office: Office,
  month: Month,
  order: Order,
) -> (EventualWait, EventualWait) {
  claim stays_true(result.0, result.1)

  said = eventual_wait(office, month)
  spec before = office
  office.work_a_day(order)
  proof a_day_older(before.open, month, before.today)
  prove applicants(office, month) == applicants(before, month)
  prove applied_in(month, office.open) <= applied_in(month, before.open)
  prove days_waited(office, month) == days_waited(before, month) + applied_in(month, before.open)
  (said, eventual_wait(office, month))
}

proof fn a_day_older(open: [Application], month: Month, today: Int) {
  claim open.sum(application => days_until(today + 1, application, month))
    == open.sum(application => days_until(today, application, month)) + applied_in(month, open)

  if open.size > 0 { a_day_older(open[..open.size - 1], month, today) }
}
