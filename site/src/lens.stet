// A way of looking at the pile: through one measure, at those it counts or those it leaves out.
import ./bars { Bar, bars_of }
import ./calendar { Month }
import ./measures { Measure, is_recent }
import ./office { Office }
import ./words { people }

pub table Side | label: Str {
  counted      | "Counted"
  left_out     | "Left out"
}

// `month` says whose eventual wait is followed.
pub data Lens { measure: Measure, month: Month, side: Side }

pub fn Lens.counts(self, bar: Bar, today: Int) -> Bool {
  match @measure {
    :headline => not bar.is_open and is_recent(bar.application.arrived + bar.days, today)
    :open_age => bar.is_open
    :eventual => @month.has(bar.application.arrived)
  }
}

pub fn Lens.highlights(self, bar: Bar, today: Int) -> Bool {
  @counts(bar, today) == (@side == :counted)
}

// Says in words who is highlighted.
pub fn Lens.describe(self, office: Office) -> Text {
  highlighted = bars_of(office).filter(bar => @highlights(bar, office.today))
  open = highlighted.count(bar => bar.is_open)
  closed = highlighted.size - open
  match (@measure, @side) {
    (:headline, :counted) => "{people(closed)} answered in the last 30 days"
    (:headline, :left_out) => "{people(open)} still waiting, and {closed} answered earlier"
    (:open_age, :counted) => "{people(open)} still waiting, up to today"
    (:open_age, :left_out) => "{people(closed)} already answered, and any wait still to come"
    (:eventual, :counted) =>
      "{people(open + closed)} who applied in {@month.label}, {open} still waiting"
    (:eventual, :left_out) =>
      "{people(open + closed)} who applied in other months, {open} still waiting"
  }
}
