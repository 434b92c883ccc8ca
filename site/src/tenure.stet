// The reader's time in charge, which begins on the eve of the surge.
import ./calendar { Month, months_in_year }
import ./office { Order }
import ./year { Plan }

// January and February were run by someone else.
const inherited: List<Order> = [:oldest, :oldest]

pub type Tenure {
  pub readonly orders: List<Order> = [],
  // The orders that starting over erased, for as long as Undo can bring them back.
  erased: List<Order> = [],
}
  claim inherited.size + @orders.size <= months_in_year
  claim inherited.size + @erased.size <= months_in_year
  // Once a month has been run, there's no erased year for Undo to put in its place.
  claim @orders.is_empty() or @erased.is_empty()

pub fn Tenure.new() -> Tenure { Tenure {} }

pub fn Tenure.keeping_to(order: Order) -> Tenure {
  Tenure { orders: List.filled(months_in_year - inherited.size, order) }
}

pub fn Tenure.plan(self) -> Plan { inherited + @orders }

// This is none once the year is over.
pub fn Tenure.next_month(self) -> Month? { Month.all.get(inherited.size + @orders.size) }

pub fn Tenure.has_begun(self) -> Bool { not @orders.is_empty() }
pub fn Tenure.is_over(self) -> Bool { @next_month() is none }
pub fn Tenure.can_undo(self) -> Bool { @has_begun() or not @erased.is_empty() }

pub fn Tenure.run_a_month(edit self, order: Order) {
  claim @plan() == if old @plan().size < 12 { old @plan() + [order] } else { old @plan() }

  @erased.clear()
  if not @is_over() { @orders.push(order) }
}

// Keeps to the latest order for the rest of the year.
pub fn Tenure.carry_on(edit self) {
  claim (old @plan()).is_prefix_of(@plan())
  claim @plan().size == if old @has_begun() { 12 } else { old @plan().size }
  claim every place in old @orders.size..@orders.size { old @orders.last() == @orders[place] }

  order = @orders.last() else return
  while not @is_over() { @run_a_month(order) }
}

pub fn Tenure.start_over(edit self) {
  claim @orders.is_empty()
  claim if old @has_begun() { @erased == old @orders and @can_undo() }

  // A second press doesn't lose what the first erased.
  claim if not old @has_begun() { identical(self, old self) }

  if @has_begun() { @erased = replace(edit @orders, []) }
}

// Brings back a year that has just been erased, or else drops the last month.
pub fn Tenure.undo(edit self) {
  claim @erased.is_empty()
  claim if not old @erased.is_empty() { @orders == old @erased }
  claim if old @erased.is_empty() {
    @orders.is_prefix_of(old @orders) and @orders.size == max(old @orders.size - 1, 0)
  }

  if @erased.is_empty() { _ = @orders.pop() } else { @orders = replace(edit @erased, []) }
}

// In a link, each month is the first letter of its order.
pub fn Tenure.code(self) -> Text { @orders.map(order => order.name.first_bytes(1)).join("") }

// Reads as much as makes sense, since a link may have been cut short or had a full stop added.
pub fn Tenure.from_code(code: Str) -> Tenure {
  var tenure = Tenure()
  for letter in code.bytes {
    tenure.run_a_month(Order.all.first_where(order => order.name[0] == letter) else break)
  }

  tenure
}
