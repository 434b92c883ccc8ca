// How the page judges one month's figures against those of the month before.
import ./average { Average, is_less, rounding_keeps_order }

pub data Figures { headline: Average?, open_age: Average? }

pub table Verdict | label: Str {
  misleading      | "Misleading improvement"
  both_better     | "Better on both counts"
  headline_better | "Headline down"
  looks_worse     | "Headline up, pile younger"
  both_worse      | "Worse on both counts"
  headline_worse  | "Headline up"
  quietly_older   | "Headline level, pile older"
  headline_level  | "Headline level"
  no_comparison   | "Nothing to compare yet"
}

// A figure that counted nobody, in either month, has no trend.
pub type Trend = fell | level | rose | unknown

// This compares whole days, as the page shows them, so a verdict never rests on a change that the
// reader can't see.
pub fn trend(before: Average?, after: Average?) -> Trend {
  claim if result == :fell { is_below(after, before) }
  claim if result == :rose { is_below(before, after) }

  (some(from), some(to)) = (before, after) else return :unknown
  proof rounding_keeps_order(from, to)  // A rise that shows is a real one.
  proof rounding_keeps_order(to, from)  // So is a fall.
  change = to.rounded() - from.rounded()
  if change < 0 { :fell } else if change > 0 { :rose } else { :level }
}

pub fn judge(before: Figures, after: Figures) -> Verdict {
  // An improvement is misleading only when the headline falls while the waiting cases grow older on
  // average. That's true of the exact averages, so rounding never accuses an office.
  claim if result == :misleading {
    is_below(after.headline, before.headline) and is_below(before.open_age, after.open_age)
  }

  // Nor is an office let off when the figures on the page show it.
  claim (result == :misleading)
    == (shows_below(after.headline, before.headline)
      and shows_below(before.open_age, after.open_age))
  claim if result == :both_better {
    is_below(after.headline, before.headline) and is_below(after.open_age, before.open_age)
  }

  // No stamp says something that the figures beside it contradict.
  spec is_down = shows_below(after.headline, before.headline)
  spec is_up = shows_below(before.headline, after.headline)
  spec has_both = before.headline is not none and after.headline is not none
  spec is_level = has_both and not is_down and not is_up
  spec is_older = shows_below(before.open_age, after.open_age)
  spec is_younger = shows_below(after.open_age, before.open_age)
  claim match result {
    :misleading => is_down and is_older
    :both_better => is_down and is_younger
    :headline_better => is_down
    :looks_worse => is_up and is_younger
    :both_worse => is_up and is_older
    :headline_worse => is_up
    :quietly_older => is_level and is_older
    :headline_level => is_level
    :no_comparison => not has_both
  }

  // And none keeps quiet about a pile that has grown older.
  claim if has_both and is_older { result is :misleading | :both_worse | :quietly_older }

  verdict_for(trend(before.headline, after.headline), trend(before.open_age, after.open_age))
}

table verdict_for(headline: Trend, open_age: Trend) -> Verdict {
  :fell    | :rose => :misleading
  :fell    | :fell => :both_better
  :fell    | _     => :headline_better
  :rose    | :fell => :looks_worse
  :rose    | :rose => :both_worse
  :rose    | _     => :headline_worse
  :level   | :rose => :quietly_older
  :level   | _     => :headline_level
  :unknown | _     => :no_comparison
}

pub spec fn is_below(low: Average?, high: Average?) -> Bool {
  low is some(a) and high is some(b) and is_less(a, b)
}

pub spec fn shows_below(low: Average?, high: Average?) -> Bool {
  low is some(a) and high is some(b) and a.rounded() < b.rounded()
}
