// Counts in words, in the singular or the plural.

pub fn people(count: Int) -> Text { count.with_noun("person", "people") }
pub fn days_in_words(days: Int) -> Text { days.with_noun("day", "days") }
