test "a tenure reads back from its code" (orders: List<Order>) {
  var tenure = Tenure()
  for order in orders { tenure.run_a_month(order) }
  expect tenure.orders == orders[..min(orders.size, 10)]
  expect Tenure.from_code(tenure.code()) == tenure
}

test "a damaged code gives the months before the damage" {
  expect Tenure.from_code("ne).o").orders == [:newest, :easiest]
  expect Tenure.from_code("2027") == Tenure()
  expect Tenure.from_code("e".repeat(99)) == Tenure.keeping_to(:easiest)
}
