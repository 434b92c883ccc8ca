import ./helpers { office_after }
import ./office { Difficulty }

const january = Cohort { month: :january }

test "the middle wait is found in any order, and is the shorter of two" {
  expect middle_of([]) is none
  expect middle_of([7]) == 7
  expect middle_of([50, 2]) == 2
  expect middle_of([9, 1, 200]) == 9
  expect middle_of([4, 90, 1, 2]) == 2
  expect middle_of([3, 8, 3, 3]) == 3
}

test "it's too early until the month is over, even if nobody applied or nobody is waiting" {
  expect typical_wait(office_after(29, []), january) == :too_early
  expect typical_wait(office_after(30, []), january) == :nobody
  expect typical_wait(office_after(29, [(0, :routine)]), january) == :too_early
  expect typical_wait(office_after(30, [(0, :routine)]), january) == :days(2)
}

test "it's \"at least\" while the middle one is waiting, and known before the last is answered" {
  // These wait 1, 6 and 11 days.
  post = [(29, Difficulty.simple), (29, :tangled), (29, :tangled)]
  expect [30, 34, 35, 39, 40].map(day => typical_wait(office_after(day, post), january))
    == [:at_least(1), :at_least(5), :days(6), :days(6), :days(6)]
}

test "an answered case in the middle isn't enough, if a shorter wait could still pass it" {
  // These wait 5, 2 and 5 days. On day 30 the last has waited for 1.
  post = [(0, Difficulty.tangled), (10, :routine), (29, :tangled)]
  expect typical_wait(office_after(30, post), january) == :at_least(2)
  expect typical_wait(office_after(60, post), january) == :days(5)
}

test "each kind of case goes by its own people" {
  post = [(0, Difficulty.simple), (29, :tangled), (30, :routine)]
  office = office_after(32, post)
  expect Difficulty.all.map(kind => typical_wait(office, Cohort { ..january, kind }))
    == [:days(1), :nobody, :at_least(3)]
  expect typical_wait(office, january) == :days(1)
}
