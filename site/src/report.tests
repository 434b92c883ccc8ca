fn misleading_months(plan: Plan) -> List<Month> {
  reports(plan).filter(report => report.verdict == :misleading).map(report => report.month)
}

test "turning to the newest or the easiest after the surge improves only the headline" {
  surge = List.filled(6, Order.oldest)
  expect misleading_months(surge + [:newest, :newest]) == [:july, :august]
  expect misleading_months(surge + [:easiest, :easiest]) == [:july, :august]
  expect misleading_months(surge + surge).is_empty()
}

test "each report is judged against the one before it" (plan: Plan) {
  all = reports(plan)
  expect all.map(report => report.order) == plan
  for index, report in all {
    expect report.month == Month.all[index]
    if index == 0 {
      expect report.verdict == :no_comparison
    } else {
      expect report.before == all[index - 1].after
    }
  }
}
