test "a tenure reads back from its code" (orders: List<Order>) {
  var tenure = Tenure()
  for order in orders { tenure.run_a_month(order) }
  expect tenure.orders == orders[..min(orders.size, 10)]
  expect Tenure.from_code(tenure.code()) == tenure
}

test "a damaged code gives the months before the damage" {
  expect Tenure.from_code("ne).o").orders == [:newest, :easiest]
  expect Tenure.from_code("2027") == Tenure()
  expect Tenure.from_code("e".repeat(99)) == Tenure.keeping_to(:easiest)
}

type Move = run(Order) | carry_on | start_over | undo

test "after any moves, Undo drops one month, unless the last change was to start over" (
  moves: List<Move>,
) {
  var tenure = Tenure(), after_undo = List<Order>()
  for move in moves {
    before = tenure.orders
    match move {
      :run(order) => tenure.run_a_month(order)
      :carry_on => tenure.carry_on()
      :start_over => tenure.start_over()
      :undo => tenure.undo()
    }

    now = tenure.orders
    if move == :undo { expect now == after_undo }
    if now != before {
      after_undo = if move == :start_over { before } else { now[..max(now.size - 1, 0)] }
    }

    expect tenure.can_undo() == (after_undo != now)
  }
}
