// Every month of the invented year has 30 days, so that one month's figures compare with the next.

pub const days_in_month = 30
pub const months_in_year = 12
pub const days_in_year = days_in_month * months_in_year

pub table Month | label: Str {
  january       | "January"
  february      | "February"
  march         | "March"
  april         | "April"
  may           | "May"
  june          | "June"
  july          | "July"
  august        | "August"
  september     | "September"
  october       | "October"
  november      | "November"
  december      | "December"
}

// A date is the number of days gone by, so January starts at 0 and ends at 30.
pub fn Month.start(self) -> Int { Int(self) * days_in_month }
pub fn Month.end(self) -> Int { @start() + days_in_month }

pub fn Month.has(self, day: Int) -> Bool { @start() <= day < @end() }

pub fn Month.short_label(self) -> Str { @label.first_bytes(3) }
