// The office has one clerk, who works on one application at a time.

pub table Difficulty | days_of_work: Int {
  simple             | 1
  routine            | 2
  tangled            | 5
}

// Which application the clerk takes next.
pub table Order | label: Str {
  oldest        | "Oldest first"
  newest        | "Newest first"
  easiest       | "Easiest first"
}

// Applications are numbered from 0 as they come in. A date is the number of days gone by.
pub data Application { number: Int, difficulty: Difficulty, arrived: Int }

// Only a closed case has a closing date, so no code can ask an open one for its final wait.
pub data ClosedCase { application: Application, closed: Int }

pub fn ClosedCase.wait(self) -> Int { @closed - @application.arrived }

// The case on the clerk's desk, by its position among the open ones.
data Started { position: Int, days_worked: Int }

pub type Office {
  pub readonly today: Int = 0,
  pub readonly received: List<Application> = [],
  pub readonly open: List<Application> = [],
  pub readonly closed: List<ClosedCase> = [],
  desk: Started? = none,
}
  // Applications received always equal those closed plus those still open.
  claim @received.size == @closed.size + @open.size
  // They are the very same applications, so nobody is lost, invented or counted twice.
  claim is_permutation(@received, @closed.map(case => case.application) + @open)
  // Nothing is dated in the future, and no wait is negative.
  claim @today >= 0
  claim every application in @open { 0 <= application.arrived <= @today }
  claim every case in @closed { 0 <= case.application.arrived < case.closed <= @today }
  claim if @desk is some(started) { 0 <= started.position < @open.size }

pub fn Office.new() -> Office { Office {} }

// How long an open application has waited so far.
pub fn Office.age(self, application: Application) -> Int { @today - application.arrived }

pub fn Office.receive(edit self, difficulty: Difficulty) {
  claim @received
    == old @received + [Application { number: old @received.size, difficulty, arrived: @today }]
  claim @today == old @today and @closed == old @closed

  application = Application { number: @received.size, difficulty, arrived: @today }
  @received.push(application)
  @open.push(application)
}

// The clerk finishes a case before taking another, even if the order has changed meanwhile.
pub fn Office.work_a_day(edit self, order: Order) {
  claim @today == old @today + 1 and @received == old @received

  // A case that has closed stays closed, on the same date.
  claim @closed.size >= old @closed.size and @closed[..old @closed.size] == old @closed

  @today += 1
  if @open.is_empty() { return }

  var started = @desk else Started { position: next_case(@open, order), days_worked: 0 }
  started.days_worked += 1
  if started.days_worked < @open[started.position].difficulty.days_of_work {
    @desk = started
  } else {
    @desk = none
    @closed.push(ClosedCase { application: @open.remove(started.position), closed: @today })
  }
}

// Returns a position in the pile. A tie goes to the application that came in first.
fn next_case(pile: [Application], order: Order) -> Int {
  require not pile.is_empty()
  claim 0 <= result < pile.size
  claim every other in pile {
    match order {
      :oldest => pile[result].arrived <= other.arrived
      :newest => pile[result].arrived >= other.arrived
      :easiest => pile[result].difficulty.days_of_work <= other.difficulty.days_of_work
    }
  }

  var best = 0
  for position, application in pile {
    if rank(application, order) < rank(pile[best], order) { best = position }
  }

  best
}

fn rank(application: Application, order: Order) -> Int {
  match order {
    :oldest => application.arrived
    :newest => -application.arrived
    :easiest => application.difficulty.days_of_work
  }
}
