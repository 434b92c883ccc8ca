// A monthly report in words.
import ./average { Average }
import ./verdict { Figures, trend }
import ./words { days_in_words }

pub fn commentary(before: Figures, after: Figures) -> Text {
  headline = sentence("The headline", before.headline, after.headline)
  open_age = sentence("The average age of the waiting cases", before.open_age, after.open_age)
  "{headline else "No case was closed."} {open_age else "Nobody is waiting."}"
}

fn sentence(subject: Str, before: Average?, after: Average?) -> Text? {
  now = days_in_words((try after).rounded())
  was = before?.rounded() else return "{subject} is {now}."
  match trend(before, after) {
    :fell => "{subject} fell from {was} to {now}."
    :rose => "{subject} rose from {was} to {now}."
    else => "{subject} stayed at {now}."
  }
}

// How the number of open cases changed.
pub fn pile_sentence(before: Int, after: Int) -> Text? {
  claim (result is none) == (before == 0 and after == 0)
  claim if result is some(words) { words.starts_with("The pile grew ") == (after > before) }

  if before == 0 and after == 0 { return none }

  now = after.with_noun("case", "cases")
  if after == before { return "The pile stayed at {now}." }
  "The pile {if after > before { "grew" } else { "shrank" }} from {before} to {now}."
}
