import ./office { Application }

test "on the promised day, a closed case is in time and an open one is late" {
  promise = each(Promise.all)
  application = Application { number: 0, difficulty: :simple, arrived: 0 }
  ages = [promise.days - 1, promise.days, promise.days + 1]
  expect ages.map(days => promise.standing(Bar { application, days, is_open: false }))
    == [:in_time, :in_time, :late]
  expect ages.map(days => promise.standing(Bar { application, days, is_open: true }))
    == [:undecided, :late, :late]
}

test "a promise reads back from its code, and anything else means 30 days" {
  for promise in Promise.all { expect Promise.from_code(promise.code() else "") == promise }
  for code in ["30", "45", "soon", "060", "+60", "600", "-14"] {
    expect Promise.from_code(code).days == 30
  }
}
