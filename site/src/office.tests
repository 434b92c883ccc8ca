// A tangled case keeps the clerk busy for five days, while three more arrive on days 1, 2 and 3.
fn busy_office() -> Office {
  var office = Office()
  for difficulty in [Difficulty.tangled, :routine, :simple, :routine] {
    office.receive(difficulty)
    office.work_a_day(:oldest)
  }

  office
}

// The number and the wait of each case, in the order that they close.
fn closings(order: Order) -> List<(Int, Int)> {
  var office = busy_office()
  for _ in 0..10 { office.work_a_day(order) }
  office.closed.map(case => (case.application.number, case.wait()))
}

test "the clerk finishes the case in hand, and then follows the order" {
  expect closings(:oldest) == [(0, 5), (1, 6), (2, 6), (3, 7)]
  expect closings(:newest) == [(0, 5), (3, 4), (2, 6), (1, 9)]
  expect closings(:easiest) == [(0, 5), (2, 4), (1, 7), (3, 7)]
}

test "a tie goes to whichever came in first, under every order" {
  order = each(Order.all)
  var office = Office()
  for _ in 0..3 { office.receive(:simple) }
  for _ in 0..3 { office.work_a_day(order) }
  expect office.closed.map(case => case.application.number) == [0, 1, 2]
}

test "a change of order neither interrupts a case nor adds to its days" (orders: [Order; 5]) {
  var office = Office()
  office.receive(:tangled)
  for order in orders {
    expect office.closed.is_empty()
    office.work_a_day(order)
    office.receive(:simple)
  }

  expect office.closed.map(case => (case.application.number, case.wait())) == [(0, 5)]
}

test "a case that's half done is still open" {
  office = busy_office()
  expect office.closed.is_empty()
  expect office.open.map(application => office.age(application)) == [4, 3, 2, 1]
}

test "an idle day can't be saved for later" {
  var office = Office()
  for _ in 0..3 { office.work_a_day(:oldest) }
  office.receive(:routine)
  office.work_a_day(:oldest)
  expect office.open.size == 1
}

test "no order gets through the work sooner than another" (days: List<(Difficulty?, Order)>) {
  var office = Office(), work_left = 0
  for (arrival, order) in days {
    if arrival is some(difficulty) {
      office.receive(difficulty)
      work_left += difficulty.days_of_work
    }

    office.work_a_day(order)
    work_left = max(work_left - 1, 0)
    expect office.open.is_empty() == (work_left == 0)
  }
}
