// The office has one clerk, who works on one application at a time.

pub table Difficulty | label: Str | days_of_work: Int {
  simple             | "Simple"   | 1
  routine            | "Routine"  | 2
  tangled            | "Tangled"  | 5
}

// Which application the clerk takes next.
pub table Order | label: Str {
  oldest        | "Oldest first"
  newest        | "Newest first"
  easiest       | "Easiest first"
}

// Applications are numbered from 0 as they come in. A date is the number of days gone by.
pub data Application { number: Int, difficulty: Difficulty, arrived: Int }

// Only a closed case has a closing date, so no code can ask an open one for its final wait.
pub data ClosedCase { application: Application, closed: Int }

pub fn ClosedCase.wait(self) -> Int { @closed - @application.arrived }

// The case on the clerk's desk, by its position among the open ones.
data Started { position: Int, days_worked: Int }

pub type Office {
  pub readonly today: Int = 0,
  pub readonly received: List<Application> = [],
  pub readonly open: List<Application> = [],
  pub readonly closed: List<ClosedCase> = [],
  desk: Started? = none,
}
  // Applications received always equal those closed plus those still open.
  claim @received.size == @closed.size + @open.size
  // They are the very same applications, so nobody is lost, invented or counted twice.
  claim is_permutation(@received, @closed.map(case => case.application) + @open)
  // An application's number is its place in the post, and the pile stays in that order.
  claim every place in 0..@received.size { @received[place].number == place }
  claim is_in_order(@open)
  // Nothing is dated in the future, and no wait is negative.
  claim @today >= 0
  claim every application in @open { 0 <= application.arrived <= @today }
  claim every case in @closed { 0 <= case.application.arrived < case.closed <= @today }
  // A case closes after just its days of work, whatever the orders were meanwhile. Those begin when
  // it has come in and the case before it has closed.
  claim every turn in 0..@closed.size {
    application = @closed[turn].application
    @closed[turn].closed == @start_date(application, turn) + application.difficulty.days_of_work
  }
  // The case in hand has had every day since then, and the clerk never idles while anyone waits.
  claim if @desk is some(started) {
    0 <= started.position < @open.size
      and 0 < started.days_worked < @open[started.position].difficulty.days_of_work
      and @today == @start_date(@open[started.position], @closed.size) + started.days_worked
  } else {
    every application in @open { @start_date(application, @closed.size) == @today }
  }
  // Nothing rewrites the past, and that goes for a method that's added later too.
  claim every method { @continues(old self) }

// It has the earlier office's records, and whatever it has added is dated since then.
pub spec fn Office.continues(self, earlier: Office) -> Bool {
  earlier.today <= @today
    and earlier.received.is_prefix_of(@received)
    and earlier.closed.is_prefix_of(@closed)
    and every place in earlier.received.size..@received.size {
      @received[place].arrived >= earlier.today
    }
    and every turn in earlier.closed.size..@closed.size { @closed[turn].closed > earlier.today }
}

// The soonest that the clerk could begin an application, after closing this many others.
spec fn Office.start_date(self, application: Application, others: Int) -> Int {
  max(application.arrived, @closed.get(others - 1)?.closed else 0)
}

spec fn is_in_order(pile: [Application]) -> Bool {
  every later in 0..pile.size {
    every earlier in 0..later { pile[earlier].number < pile[later].number }
  }
}

pub fn Office.new() -> Office { Office {} }

// How long an open application has waited so far.
pub fn Office.age(self, application: Application) -> Int { @today - application.arrived }

// The case that the clerk has begun and not yet finished.
spec fn Office.in_hand(self) -> Application? { @open.get((try @desk).position) }

// The case that had the clerk's latest day.
spec fn Office.just_worked_on(self) -> Application? {
  if @closed.last() is some(case) and case.closed == @today { case.application } else { @in_hand() }
}

pub fn Office.receive(edit self, difficulty: Difficulty) {
  claim @received
    == old @received + [Application { number: old @received.size, difficulty, arrived: @today }]
  claim @open == old @open + @received[old @received.size..]
  claim @today == old @today and @closed == old @closed and @in_hand() == old @in_hand()

  application = Application { number: @received.size, difficulty, arrived: @today }
  @received.push(application)
  @open.push(application)
}

// The clerk finishes a case before taking another, even if the order has changed meanwhile.
pub fn Office.work_a_day(edit self, order: Order) {
  claim @today == old @today + 1 and @received == old @received

  // A case that has closed stays closed, on the same date.
  claim @closed.size >= old @closed.size and @closed[..old @closed.size] == old @closed

  // The day goes to the case in hand, or else to the one that the order puts first.
  claim if old @in_hand() is some(begun) {
    @just_worked_on() == begun
  } else if @just_worked_on() is some(taken) {
    old @open.has(taken) and every other in old @open { goes_before(taken, other, order) }
  } else {
    old @open.is_empty()
  }

  @today += 1
  if @open.is_empty() { return }

  var started = @desk else Started { position: next_case(@open, order), days_worked: 0 }
  started.days_worked += 1
  if started.days_worked < @open[started.position].difficulty.days_of_work {
    @desk = started
  } else {
    @desk = none
    @closed.push(ClosedCase { application: @open.remove(started.position), closed: @today })
  }
}

// What each order means. A tie goes to the application that came in first.
spec fn goes_before(one: Application, other: Application, order: Order) -> Bool {
  lead = match order {
    :oldest => other.arrived - one.arrived
    :newest => one.arrived - other.arrived
    :easiest => other.difficulty.days_of_work - one.difficulty.days_of_work
  }

  lead > 0 or (lead == 0 and one.number <= other.number)
}

// Returns a position in the pile.
fn next_case(pile: [Application], order: Order) -> Int {
  require not pile.is_empty()
  proved require is_in_order(pile)
  claim 0 <= result < pile.size
  claim every other in pile { goes_before(pile[result], other, order) }

  var best = 0
  for position, application in pile {
    if rank(application, order) < rank(pile[best], order) { best = position }
  }

  best
}

fn rank(application: Application, order: Order) -> Int {
  match order {
    :oldest => application.arrived
    :newest => -application.arrived
    :easiest => application.difficulty.days_of_work
  }
}
