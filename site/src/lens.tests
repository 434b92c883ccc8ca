import ./helpers { office_after_lurch }
import ./reading { measure_reading }
import ./year { Plan, last_day, office_on }

test "each figure is the average of just the bars that it's said to count" (
  plan: Plan,
  lens: Lens,
  days_short: u8,
) {
  office = office_on(last_day(plan) - Int(days_short) % 30, plan)
  counted = bars_of(office).filter(bar => lens.counts(bar, office.today))
  (total, cases) = (counted.sum(bar => bar.days), counted.size)
  match measure_reading(lens.measure, office, lens.month) {
    :days(days) => expect 2 * (total - days * cases).abs() <= cases and cases > 0
    :at_least(days) => expect days == total / cases and counted.any(bar => bar.is_open)
    :nobody => expect cases == 0
    :too_early => expect office.today < lens.month.end()
  }
}

test "each measure says whom it counts and whom it leaves out" {
  office = office_after_lurch()
  said = Measure.all.flat_map(
    measure => Side.all.map(side => Lens { measure, month: :may, side }.describe(office))
  )

  expect said == [
    "14 people answered in the last 30 days",
    "30 people still waiting, and 99 answered earlier",
    "30 people still waiting, up to today",
    "113 people already answered, and any wait still to come",
    "20 people who applied in May, 13 still waiting",
    "123 people who applied in other months, 17 still waiting",
  ]
}
