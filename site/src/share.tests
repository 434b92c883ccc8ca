test "a share is rounded down, and the top of a range up" {
  expect share_of(2, 0, 3).in_words() == "66%"
  expect share_of(199, 0, 200).in_words() == "99%"
  expect share_of(2, 2, 6).in_words() == "between 33% and 67%"
  expect share_of(3, 1, 5).in_words() == "between 60% and 80%"
}

test "a share of nobody isn't given as 0%, and a month that isn't over is too early even for that" {
  var office = Office()
  january = Cohort { month: :january }
  for _ in 0..30 {
    expect cohort_share(office, january, :one_month).in_words() == "too early to say"
    office.work_a_day(:oldest)
  }

  expect cohort_share(office, january, :one_month).in_words() == "no one to count"
  expect reported_share(office, :one_month).in_words() == "no one to count"
}
