test "a month when nobody applied doesn't hide a later one that's unfinished" {
  var office = Office()
  for day in 0..60 {
    if day == 58 { office.receive(:tangled) }
    office.work_a_day(:oldest)
  }

  expect notice(:eventual, office, :two_weeks)
    == "We haven’t finished with February, whose average will be at least 2 days. "
      + "The typical wait will be at least 2 days. "
      + "Of February’s applicants, between 0% and 100% will have been answered within 14 days."
}

test "one late case is told of in the singular" {
  var office = Office()
  office.receive(:simple)
  office.receive(:simple)
  for _ in 0..14 {
    office.work_a_day(:newest)
    office.receive(:simple)
  }

  expect notice(:open_age, office, :two_weeks)
    .ends_with(" 1 of them is already late on our promise of 14 days.")
  expect notice(:open_age, office, :one_month)
    .ends_with(" None of them is late yet on our promise of 30 days.")
}
