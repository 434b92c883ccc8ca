// An average number of days. It's kept as a fraction, so nothing is rounded until it's shown.
pub data Average { total_days: Int, cases: Int } where total_days >= 0 and cases > 0

// Nobody's average is none, since a wait of zero days would look like a triumph.
pub fn average_of(total_days: Int, cases: Int) -> Average? {
  if cases == 0 { none } else { Average { total_days, cases } }
}

// The nearest whole day, where a half goes up.
pub fn Average.rounded(self) -> Int {
  claim -@cases <= 2 * (@total_days - result * @cases) < @cases

  (2 * @total_days + @cases) / (2 * @cases)
}

// The most whole days of which "at least" is true.
pub fn Average.rounded_down(self) -> Int {
  claim result * @cases <= @total_days < (result + 1) * @cases

  @total_days / @cases
}

pub spec fn is_less(a: Average, b: Average) -> Bool {
  a.total_days * b.cases < b.total_days * a.cases
}

// Rounding can hide a difference, but it can't make one up.
pub proof fn rounding_keeps_order(a: Average, b: Average) {
  claim if a.rounded() < b.rounded() { is_less(a, b) }
}

expect average_of(0, 0) is none
expect average_of(7, 3)?.rounded() == 2
expect average_of(5, 2)?.rounded() == 3
expect average_of(8, 3)?.rounded_down() == 2
