// Things for the reader to try, each of which shows how the figures can part ways.
import ./report { Report }

pub table Challenge | label: Str {
  flatter           | "Cut the headline while the pile grows older."
  hide              | "Report under a week while the pile’s average age is over 100 days."
  confess           | "Make the pile younger and the headline worse."
  improve           | "Bring both down in the same month."
}

pub fn Challenge.is_met_by(self, report: Report) -> Bool {
  match self {
    :flatter => report.verdict == :misleading
    :hide => {
      (some(headline), some(age)) = (report.after.headline, report.after.open_age) else return false
      headline.rounded() < 7 and age.rounded() > 100
    }
    :confess => report.verdict == :looks_worse
    :improve => report.verdict == :both_better
  }
}
