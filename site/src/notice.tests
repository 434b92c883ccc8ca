test "a month when nobody applied doesn't hide a later one that's unfinished" {
  var office = Office()
  for day in 0..60 {
    if day == 58 { office.receive(:tangled) }
    office.work_a_day(:oldest)
  }

  expect notice(:eventual, office)
    == "We haven’t finished with February, whose average will be at least 2 days."
}
