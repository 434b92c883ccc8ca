// The two shares of applicants who were answered in time.
import ./measures { Cohort, is_recent }
import ./office { Office }
import ./promise { Promise }

// A share as the page shows it, in whole percentages.
pub type Share = percent(Int) | between(low: Int, high: Int) | nobody | too_early

// The share in time among the cases that the headline counts.
pub fn reported_share(office: Office, promise: Promise) -> Share {
  spec counted = office.closed.filter(case => office.today - case.closed < 30)
  spec in_time = counted.count(case => case.closed - case.application.arrived <= promise.days)
  claim result.stands_for(in_time, 0, counted.size)

  recent = office.closed.filter(case => is_recent(case.closed, office.today))
  share_of(recent.count(case => promise.is_kept(case.wait())), 0, recent.size)
}

// The share in time among all of a cohort.
pub fn cohort_share(office: Office, cohort: Cohort, promise: Promise) -> Share {
  spec counts = promise.tally(office, cohort)
  claim if office.today < cohort.month.end() {
    result == :too_early
  } else {
    result.stands_for(counts.in_time, counts.undecided, counts.applied)
  }

  // Nobody reads 100% while one of them is late or could be.
  claim if result == :percent(100) { counts.late == 0 and counts.undecided == 0 }

  if office.today < cohort.month.end() { return :too_early }

  tally = promise.tally(office, cohort)
  share_of(tally.in_time, tally.undecided, tally.applied)
}

// It's rounded down, but the top of a range is rounded up.
pub spec fn Share.stands_for(self, in_time: Int, undecided: Int, all: Int) -> Bool {
  match self {
    :nobody => all == 0
    :percent(share) => undecided == 0 and 0 <= 100 * in_time - share * all < all
    :between(low, high) => undecided > 0
      and 0 <= 100 * in_time - low * all < all
      and 0 <= high * all - 100 * (in_time + undecided) < all
    :too_early => false
  }
}

fn share_of(in_time: Int, undecided: Int, all: Int) -> Share {
  if all == 0 { return :nobody }

  low = 100 * in_time / all
  if undecided == 0 { return :percent(low) }
  :between(low, (100 * (in_time + undecided)).ceil_div(all))
}

pub fn Share.in_words(self) -> Text {
  // A share that could still move never reads like one that can't.
  claim if self is :between(_, _) { result.starts_with("between ") }

  match self {
    :percent(share) => "{share}%"
    :between(low, high) => "between {low}% and {high}%"
    :nobody => "no one to count"
    :too_early => "too early to say"
  }
}
