// The invented people behind the bars.
import ./bars { Bar }
import ./calendar { rough_date }
import ./office { Application, Difficulty }
import ./promise { Promise }
import ./words { days_in_words }

// The two sizes have no common factor, so the first 17 × 13 applicants all have different names.
const given_names: List<Text> = [
  "Amara", "Ben", "Chen", "Dora", "Emil", "Farah", "Gwen", "Hugo", "Ines", "Jonah", "Keiko", "Luis",
  "Maeve", "Nikhil", "Olga", "Pavel", "Rosa",
]

const family_names: List<Text> = [
  "Okafor", "Lindqvist", "Haddad", "Moreau", "Tanaka", "Byrne", "Novak", "Silva", "Mensah",
  "Kaplan", "Whitlock", "Rao", "Duarte",
]

pub fn name_of(application: Application) -> Text {
  number = application.number
  "{given_names[number % given_names.size]} {family_names[number % family_names.size]}"
}

table wishes(difficulty: Difficulty) -> List<Text> {
  :simple  => ["a market stall", "a shop sign", "a beehive", "a street party", "a garden shed"]
  :routine => ["a food truck", "solar panels", "a café terrace", "a wheelchair ramp"]
  :tangled => ["a houseboat mooring", "a day nursery", "a barn conversion"]
}

pub fn request_of(application: Application) -> Text {
  choices = wishes(application.difficulty)
  wish = choices[application.number % choices.size]
  "Applied in {rough_date(application.arrived)} for {wish}, a {application.difficulty.name} case."
}

pub fn outcome_of(bar: Bar) -> Text {
  days = days_in_words(bar.days)
  if bar.is_open { "Still waiting after {days}." } else { "Answered in {days}." }
}

pub fn standing_of(bar: Bar, promise: Promise) -> Text {
  "{promise.standing(bar).label}, on a promise of {promise.days} days."
}
