const first_come: Plan = List.filled(months_in_year, Order.oldest)

test "the post has a word for every day of the year" {
  expect post.lines().map(line => line.words().list().size) == List.filled(12, 30)
}

test "only March, April and May bring more work than the clerk can do" {
  received = office_on(Month.december.end(), first_come).received
  overloaded = Month.all.filter(month => {
    of_month = received.filter(application => month.start() <= application.arrived < month.end())
    of_month.sum(application => application.difficulty.days_of_work) > days_in_month
  })

  expect overloaded == [:march, :april, :may]
}

test "the office stops where its plan runs out" {
  expect office_on(100, [:oldest, :newest]).today == 60
  expect office_on(45, [:oldest, :newest]).today == 45
  expect office_on(45, []).received.is_empty()
}

test "the same applications come in under every plan" (plan: Plan) {
  day = last_day(plan)
  expect office_on(day, plan).received == office_on(day, first_come).received
}

test "a month's order changes nothing before that month" (plan: Plan, month: Month) {
  earlier: Plan = plan[..min(Int(month), plan.size)]
  expect office_on(month.start(), plan) == office_on(month.start(), earlier)
}
