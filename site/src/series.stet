// A measure through the year.
import ./calendar { Month }
import ./measures { Cohort, Measure, applied_in }
import ./office { Office }
import ./reading { Reading, measure_reading, reading_of }
import ./report { Report }

// The first two measures stand as they were at the month's end. The third is as the office knows it
// today, since it goes on changing until the month's last case is closed.
pub fn reading_in(report: Report, measure: Measure, office: Office) -> Reading {
  claim match measure {
    :headline => result.is_nearest_to(report.after.headline)
    :open_age => result.is_nearest_to(report.after.open_age)
    :eventual => result == measure_reading(:eventual, office, report.month)
  }

  match measure {
    :headline => reading_of(report.after.headline)
    :open_age => reading_of(report.after.open_age)
    :eventual => measure_reading(measure, office, report.month)
  }
}

// A month's dots can cover each other, so they share one tip, with a line for each figure.
pub fn tip_for(report: Report, office: Office) -> Text {
  lines = Measure.all.map(measure => tip_line(report, measure, office))
  "{report.month.label}\n{lines.join("\n")}"
}

fn tip_line(report: Report, measure: Measure, office: Office) -> Text {
  // While any of the month's applicants is waiting, their wait never reads as final.
  claim if measure == :eventual and applied_in(Cohort { month: report.month }, office.open) > 0 {
    result.starts_with("Eventual wait: at least ") or result == "Eventual wait: too early to say"
  }

  "{measure.label}: {reading_in(report, measure, office).in_words()}"
}

pub data Point { key month: Month, reading: Reading }

pub fn series(reports: [Report], measure: Measure, office: Office) -> List<Point> {
  reports.map(report => Point { month: report.month, reading: reading_in(report, measure, office) })
}

// Returns an SVG path in months across and days up. It breaks at any month whose figure isn't
// known, as a line through an "at least" would show a fall that may never happen.
pub fn path_through(points: [Point]) -> Text {
  var steps = List<Text>(), is_drawing = false
  for point in points {
    if point.reading is :days(days) {
      steps.push("{if is_drawing { "L" } else { "M" }} {Int(point.month)} {-days}")
    }

    is_drawing = point.reading is :days(_)
  }

  steps.join(" ")
}

test "the line skips the months that aren't known" {
  readings: List<Reading> = [:nobody, :days(3), :days(7), :at_least(90), :days(5), :too_early]
  points = List.filled_by(6, index => Point { month: Month.all[index], reading: readings[index] })
  expect path_through(points) == "M 1 -3 L 2 -7 M 4 -5"
}
