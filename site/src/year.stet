// The invented year. The same applications come in on the same days, whatever the office does.
import ./calendar { Month, days_in_month, months_in_year }
import ./office { Difficulty, Office, Order }

// The order that the office follows in each month, starting from January.
pub type Plan = List<Order> where it.size <= months_in_year

data Arrival { day: Int, difficulty: Difficulty }

// Each line is a month, and each word is a day. A letter is a simple, a routine or a tangled
// application, and a dot is a day with none. The surge lasts from March to May.
pub const post = """
  t s r . . s . . r s . . . s . t s . r . . s . . s r . . . .
  r s . t . s s . . r . . s . . . t r s . . s . . . r . s r .
  s t s . r s s . r t s . s r s . t s r . s s r t . s r s r .
  st r s s r t s r s s t r s s r s t . sr s r t s r s s . r s rs
  t s r s . s r t . s s r . t s r . s . s r t . s . r s . . .
  s . t s . . r . s . t . s r . . s . . t s . r . . s . r . .
  . s t r . . s . . s t . . r s . . s . t . . r s . . r . s .
  t . s . r s . . t . s . r . . s . t s . . r . s . . s r . .
  s r . . t s . . s . r . . t . s . s . r . . s . r . s . . .
  . t s . . r . s . s . . r t . . s . r s . . . s . r . s . .
  r . s . t . s r . . s . . s t . . r . s . . s . r . . s . .
  s . t . s . r . . s r . . t s . . s . . r . s . . r s . . .
  """

const arrivals = read_post()

fn read_post() -> List<Arrival> {
  claim every later in 0..result.size {
    every earlier in 0..=later { 0 <= result[earlier].day <= result[later].day }
  }

  var found = List<Arrival>()
  for day, word in post.words().list() {
    for letter in word.bytes {
      match letter {
        's' => found.push(Arrival { day, difficulty: :simple })
        'r' => found.push(Arrival { day, difficulty: :routine })
        't' => found.push(Arrival { day, difficulty: :tangled })
        '.' => {}
        else => panic("the post has only difficulties and dots")
      }
    }
  }

  found
}

pub fn last_day(plan: Plan) -> Int { plan.size * days_in_month }

// The office is run afresh from January and stopped on the day, so it holds nothing about the days
// after. If the plan runs out sooner, it stops there.
pub fn office_on(day: Int, plan: Plan) -> Office {
  claim result.today == max(0, min(day, 30 * plan.size))
  claim replay(result.today, plan) == result
  claim has_its_post(result)
  claim every application in result.received { application.arrived < result.today }

  var office = Office()
  for today in 0..min(day, last_day(plan)) {
    invariant office.today == today and replay(today, plan) == office and has_its_post(office)

    office = day_after(office, plan[today / days_in_month])
  }

  office
}

// The morning's post comes in, and then the clerk works.
fn day_after(take office: Office, order: Order) -> Office {
  claim result.today == old office.today + 1 and result.continues(old office)
  claim before Office.work_a_day(_, followed) { followed == order }
  claim if has_its_post(old office) { has_its_post(result) }
  claim every application in result.received { application.arrived < result.today }

  while arrivals.get(office.received.size) is some(arrival) and arrival.day == office.today {
    invariant if has_its_post(old office) { has_its_post(office) }

    office.receive(arrival.difficulty)
  }

  office.work_a_day(order)
  office
}

// What it has received is just what was posted, and nothing from before today is still to come.
spec fn has_its_post(office: Office) -> Bool {
  if office.received.size > arrivals.size { return false }

  every place in 0..arrivals.size {
    arrival = arrivals[place]
    if office.received.get(place) is some(application) {
      application.arrived == arrival.day and application.difficulty == arrival.difficulty
    } else {
      arrival.day >= office.today
    }
  }
}

// Each day follows from the one before, under the order for its month.
pub spec fn replay(day: Int, plan: Plan) -> Office? {
  if day <= 0 { return Office() }

  yesterday = try replay(day - 1, plan)
  order = try plan.get((day - 1) / 30)
  if day_after(yesterday, order) returns _ { day_after(yesterday, order) } else { none }
}

// The two plans give the same orders on the days before this one.
pub spec fn agree_before(day: Int, one: Plan, other: Plan) -> Bool {
  every month in 0..12 {
    if 30 * month < day { one.get(month) == other.get(month) }
  }
}

// Each day is run afresh, but a later one carries on from an earlier one, even if the reader has
// since chosen or changed the orders for months that hadn't begun.
pub proof fn later_days_continue(day: Int, plan: Plan, later_day: Int, later_plan: Plan) {
  require 0 <= day <= later_day, agree_before(day, plan, later_plan)
  claim if replay(day, plan) is some(earlier) and replay(later_day, later_plan) is some(later) {
    later.continues(earlier)
  }

  if later_day > day {
    later_days_continue(day, plan, later_day - 1, later_plan)
  } else {
    same_past(day, plan, later_plan)
  }
}

proof fn same_past(day: Int, one: Plan, other: Plan) {
  require agree_before(day, one, other)
  claim replay(day, one) == replay(day, other)

  if day > 0 { same_past(day - 1, one, other) }
}
