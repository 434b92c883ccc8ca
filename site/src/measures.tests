import ./helpers { office_after }

const january = Cohort { month: :january }

// Five applications come in round the end of January, and the clerk takes the easiest first.
//
//     arrived   0   26   28   29   30
//     closed    2   31   39   32   34
//     waited    2    5   11    3    4
fn small_office(day: Int) -> Office {
  office_after(day, [(0, :routine), (26, :tangled), (28, :tangled), (29, :simple), (30, :routine)])
}

test "the headline counts a case for 30 days after it closes" {
  expect headline(small_office(1)) is none
  expect headline(small_office(31)) == Average { total_days: 2 + 5, cases: 2 }
  expect headline(small_office(32)) == Average { total_days: 5 + 3, cases: 2 }
  expect headline(small_office(68)) == Average { total_days: 11, cases: 1 }
  expect headline(small_office(69)) is none
}

test "the open age counts everyone who is waiting, and nobody else" {
  expect open_age(small_office(30)) == Average { total_days: 4 + 2 + 1, cases: 3 }
  expect open_age(small_office(35)) == Average { total_days: 7, cases: 1 }
  expect open_age(small_office(39)) is none
}

test "January's eventual wait is known only once its last case has closed" {
  expect eventual_wait(small_office(10), january) == :too_early
  expect eventual_wait(small_office(30), january) == :at_least(Average { total_days: 9, cases: 4 })
  expect eventual_wait(small_office(38), january) == :at_least(Average { total_days: 20, cases: 4 })
  expect eventual_wait(small_office(39), january) == :known(Average { total_days: 21, cases: 4 })
}

test "a month's applicants are those who applied in it, whenever they were answered" {
  expect eventual_wait(small_office(90), Cohort { month: :february })
    == :known(Average { total_days: 4, cases: 1 })
  expect eventual_wait(small_office(90), Cohort { month: :march }) == :nobody_applied
}

test "one kind's eventual wait can be known while another's isn't" {
  waits = Difficulty.all.map(kind => eventual_wait(small_office(35), Cohort { ..january, kind }))
  expect waits == [
    :known(Average { total_days: 3, cases: 1 }),
    :known(Average { total_days: 2, cases: 1 }),
    :at_least(Average { total_days: 5 + 7, cases: 2 }),
  ]
  expect eventual_wait(small_office(90), Cohort { month: :february, kind: :simple })
    == :nobody_applied
}
