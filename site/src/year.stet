// The invented year. The same applications come in on the same days, whatever the office does.
import ./calendar { Month, days_in_month, months_in_year }
import ./office { Difficulty, Office, Order }

// The order that the office follows in each month, starting from January.
pub type Plan = List<Order> where it.size <= months_in_year

data Arrival { day: Int, difficulty: Difficulty }

// Each line is a month, and each word is a day. A letter is a simple, a routine or a tangled
// application, and a dot is a day with none. The surge lasts from March to May.
pub const post = """
  t s r . . s . . r s . . . s . t s . r . . s . . s r . . . .
  r s . t . s s . . r . . s . . . t r s . . s . . . r . s r .
  s t s . r s s . r t s . s r s . t s r . s s r t . s r s r .
  st r s s r t s r s s t r s s r s t . sr s r t s r s s . r s rs
  t s r s . s r t . s s r . t s r . s . s r t . s . r s . . .
  s . t s . . r . s . t . s r . . s . . t s . r . . s . r . .
  . s t r . . s . . s t . . r s . . s . t . . r s . . r . s .
  t . s . r s . . t . s . r . . s . t s . . r . s . . s r . .
  s r . . t s . . s . r . . t . s . s . r . . s . r . s . . .
  . t s . . r . s . s . . r t . . s . r s . . . s . r . s . .
  r . s . t . s r . . s . . s t . . r . s . . s . r . . s . .
  s . t . s . r . . s r . . t s . . s . . r . s . . r s . . .
  """

const arrivals = read_post()

fn read_post() -> List<Arrival> {
  var found = List<Arrival>()
  for day, word in post.words().list() {
    for letter in word.bytes {
      match letter {
        's' => found.push(Arrival { day, difficulty: :simple })
        'r' => found.push(Arrival { day, difficulty: :routine })
        't' => found.push(Arrival { day, difficulty: :tangled })
        else => {}
      }
    }
  }

  found
}

pub fn last_day(plan: Plan) -> Int { plan.size * days_in_month }

// The office is run afresh from January and stopped on the day, so it holds nothing about the days
// after. If the plan runs out sooner, it stops there.
pub fn office_on(day: Int, plan: Plan) -> Office {
  claim result.today == max(0, min(day, 30 * plan.size))

  var office = Office(), next = 0
  for today in 0..min(day, last_day(plan)) {
    while arrivals.get(next) is some(arrival) and arrival.day == today {
      office.receive(arrival.difficulty)
      next += 1
    }

    office.work_a_day(plan[today / days_in_month])
  }

  office
}
