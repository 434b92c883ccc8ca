// The office's promise to answer within so many days, and how each application stands against it.
import ./bars { Bar }
import ./calendar { Month }
import ./measures { Cohort, applied_in }
import ./office { Office }

pub table Promise | days: Int {
  two_weeks       | 14
  one_month       | 30
  two_months      | 60
  three_months    | 90
}

pub const usual_promise = Promise.one_month

// In a link, a promise is its number of days. The usual one is left out.
pub fn Promise.code(self) -> Text? {
  if self == usual_promise { none } else { "{@days}" }
}

pub fn Promise.from_code(code: Str) -> Promise {
  Promise.all.first_where(promise => promise.code() == code) else usual_promise
}

pub table Standing | label: Str {
  in_time          | "In time"
  late             | "Late"
  undecided        | "Can’t tell yet"
}

pub fn Promise.standing(self, bar: Bar) -> Standing {
  claim (result == :in_time) == (not bar.is_open and bar.days <= @days)
  claim (result == :late) == if bar.is_open { bar.days >= @days } else { bar.days > @days }

  if bar.is_open {
    if @is_out_of_reach(bar.days) { :late } else { :undecided }
  } else {
    if @is_kept(bar.days) { :in_time } else { :late }
  }
}

pub fn Promise.is_kept(self, wait: Int) -> Bool { wait <= @days }

// An open case can't close before tomorrow.
fn Promise.is_out_of_reach(self, age: Int) -> Bool { age >= @days }

// How many of those waiting are already late.
pub fn Promise.late_in_pile(self, office: Office) -> Int {
  claim result == office.open.count(application => office.today - application.arrived >= @days)

  office.open.count(application => @is_out_of_reach(office.age(application)))
}

pub type Tally {
  pub readonly applied: Int,
  pub readonly in_time: Int,
  pub readonly late: Int,
  pub readonly undecided: Int,
}
  // In time, late and can't tell yet always add up to those who applied.
  claim @in_time + @late + @undecided == @applied
  claim @in_time >= 0 and @late >= 0 and @undecided >= 0

// How those of the cohort who have applied so far stand today.
pub fn Promise.tally(self, office: Office, cohort: Cohort) -> Tally {
  claim result.applied == applied_in(cohort, office.received)
  claim result.in_time == office.closed.count(
    case => cohort.has(case.application) and case.closed - case.application.arrived <= @days
  )
  claim result.undecided == office.open.count(
    application => cohort.has(application) and office.today - application.arrived < @days
  )

  closed = office.closed.filter(case => cohort.has(case.application))
  open = office.open.filter(application => cohort.has(application))
  in_time = closed.count(case => @is_kept(case.wait()))
  overdue = open.count(application => @is_out_of_reach(office.age(application)))
  Tally {
    applied: closed.size + open.size,
    in_time,
    late: closed.size - in_time + overdue,
    undecided: open.size - overdue,
  }
}

// The three kinds add up to All, in every column.
pub proof fn kinds_add_up(promise: Promise, office: Office, month: Month) {
  spec all = promise.tally(office, Cohort { month })
  spec simple = promise.tally(office, Cohort { month, kind: :simple })
  spec routine = promise.tally(office, Cohort { month, kind: :routine })
  spec tangled = promise.tally(office, Cohort { month, kind: :tangled })
  claim all.applied == simple.applied + routine.applied + tangled.applied
  claim all.in_time == simple.in_time + routine.in_time + tangled.in_time
  claim all.late == simple.late + routine.late + tangled.late
  claim all.undecided == simple.undecided + routine.undecided + tangled.undecided
}
