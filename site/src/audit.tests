// Checks the rules' answers against the model's, for any plan and any day.
import ./bars { bars_of }
import ./calendar { Month }
import ./commentary { pile_sentence }
import ./lens { Lens }
import ./measures { Cohort, Measure }
import ./model { Model, how_many }
import ./office { Difficulty, Order }
import ./promise { Promise }
import ./reading { eventual_reading, measure_reading }
import ./report { reports }
import ./scenes { story_plan }
import ./share { cohort_share, reported_share }
import ./typical { typical_wait }
import ./year { Plan, office_on }

fn model_of(plan: Plan) -> Model { Model(plan.map(order => order.name.first_bytes(1)).join("")) }

fn audit_books(plan: Plan) {
  (model, books) = (model_of(plan), reports(plan))
  expect books.size == plan.size
  for month, report in books {
    (start, end) = (30 * month, 30 * month + 30)
    expect (report.received, report.closed, report.open)
      == (model.received(end).size, model.closed(end).size, model.open(end).size)
    for (figures, day) in [(report.before, start), (report.after, end)] {
      expect figures.headline?.rounded() == model.headline(day)
      expect figures.open_age?.rounded() == model.open_age(day)
    }

    expect report.verdict.label == model.verdict(end)
    expect (pile_sentence(report.open_before, report.open) else "Nobody is waiting.")
      == model.last_words(end)
  }
}

fn audit_day(plan: Plan, model: Model, day: Int) {
  office = office_on(day, plan)
  bars = bars_of(office)
  expect bars.map(bar => (bar.application.number, bar.days, bar.is_open))
    == model.received(day).map(case => (case.number, case.waited(day), case.is_open(day)))

  for month in Month.all {
    expect Measure.all.map(measure => measure_reading(measure, office, month).in_words())
      == model.figures(day, Int(month))
    for kind in Difficulty.all.map(kind => some(kind)) + [none] {
      expect typical_wait(office, Cohort { month, kind }).in_words()
        == model.typical_wait(day, Int(month), kind?.days_of_work)
    }

    for (measure, counted) in [
      (Measure.headline, model.just_closed(day)),
      (Measure.open_age, model.open(day)),
      (Measure.eventual, model.applicants(day, Int(month))),
    ] {
      lens = Lens { measure, month, side: :counted }
      expect bars.filter(bar => lens.highlights(bar, day)).map(bar => bar.application.number)
        == counted.map(case => case.number)
    }
  }
}

fn audit_promise(plan: Plan, model: Model, day: Int, promise: Promise) {
  (office, days) = (office_on(day, plan), promise.days)
  expect bars_of(office).map(bar => Text(promise.standing(bar).label))
    == model.received(day).map(case => case.standing(day, days))
  expect promise.late_in_pile(office) == how_many("Late", model.open(day), day, days)
  expect reported_share(office, promise).in_words() == model.reported_share(day, days)

  for month in Month.all {
    rows = (Difficulty.all.map(kind => some(kind)) + [none]).map(kind => {
      cohort = Cohort { month, kind }
      tally = promise.tally(office, cohort)
      "{tally.applied} {tally.in_time} {tally.late} {tally.undecided} "
        + "{cohort_share(office, cohort, promise).in_words()} "
        + "{eventual_reading(office, cohort).in_words()} {typical_wait(office, cohort).in_words()}"
    })

    expect rows == model.breakdown(day, Int(month), days)
  }
}

// A generated list is usually short, and would seldom get past the surge, so these take an array.
test "any year's books agree with the model" (orders: [Order; 12]) { audit_books(orders[..]) }

test "any day's bars, figures and highlights agree with the model" (
  orders: [Order; 12],
  month: Month,
  days_short: u8,
) {
  plan: Plan = orders[..]
  audit_day(plan, model_of(plan), 30 * Int(month) + 30 - Int(days_short) % 31)
}

test "any day's standings and shares agree with the model, under any promise" (
  orders: [Order; 12],
  month: Month,
  days_short: u8,
  promise: Promise,
) {
  plan: Plan = orders[..]
  audit_promise(plan, model_of(plan), 30 * Int(month) + 30 - Int(days_short) % 31, promise)
}

test "every day of the story agrees with the model" {
  model = model_of(story_plan)
  audit_books(story_plan)
  for day in 0..=300 { audit_day(story_plan, model, day) }
}
