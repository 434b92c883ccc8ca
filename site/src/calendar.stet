// Every month of the invented year has 30 days, so that one month's figures compare with the next.

pub const days_in_month = 30
pub const months_in_year = 12

pub table Month | label: Str {
  january       | "January"
  february      | "February"
  march         | "March"
  april         | "April"
  may           | "May"
  june          | "June"
  july          | "July"
  august        | "August"
  september     | "September"
  october       | "October"
  november      | "November"
  december      | "December"
}

// A date is the number of days gone by, so January starts at 0 and ends at 30.
pub fn Month.start(self) -> Int { Int(self) * days_in_month }
pub fn Month.end(self) -> Int { @start() + days_in_month }

pub fn Month.has(self, day: Int) -> Bool { @start() <= day < @end() }

// The measures and their claims share those three, so this says separately what they must give.
pub proof fn months_have_30_days(month: Month, day: Int) {
  claim month.start() == 30 * Int(month) and month.end() == 30 * (Int(month) + 1)
  claim month.has(day) == (day >= 0 and day / 30 == Int(month))
}

pub fn Month.short_label(self) -> Str { @label.first_bytes(3) }

pub fn last_full_month(day: Int) -> Month? { Month.all.last_where(month => month.end() <= day) }

// The page gives no days of the month, since its February has a 30th.
pub fn rough_date(day: Int) -> Text {
  part = ["early ", "mid-", "late "][day % days_in_month / 10]
  "{part}{Month.all[day / days_in_month].label}"
}

pub fn date_in_words(day: Int) -> Text {
  if last_full_month(day) is some(month) and month.end() == day {
    "end of {month.label}"
  } else {
    rough_date(day)
  }
}

expect [0, 9, 10, 29].map(date_in_words)
  == ["early January", "early January", "mid-January", "late January"]

expect [30, 31, 360].map(date_in_words) == ["end of January", "early February", "end of December"]
