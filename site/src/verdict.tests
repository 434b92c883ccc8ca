// The figures are given in tenths of a day.
fn figures(headline: Int?, open_age: Int?) -> Figures {
  Figures {
    headline: headline.map(total_days => Average { total_days, cases: 10 }),
    open_age: open_age.map(total_days => Average { total_days, cases: 10 }),
  }
}

test "each way that the two figures can move has its verdict" {
  before = figures(200, 300)
  expect judge(before, figures(100, 400)) == :misleading
  expect judge(before, figures(100, 300)) == :headline_better
  expect judge(before, figures(100, 200)) == :both_better
  expect judge(before, figures(200, 400)) == :quietly_older
  expect judge(before, figures(200, 300)) == :headline_level
  expect judge(before, figures(200, 200)) == :headline_level
  expect judge(before, figures(300, 400)) == :both_worse
  expect judge(before, figures(300, 300)) == :headline_worse
  expect judge(before, figures(300, 200)) == :looks_worse
}

test "a pile that appears or vanishes hasn't grown older" {
  expect judge(figures(200, none), figures(100, 400)) == :headline_better
  expect judge(figures(200, 300), figures(100, none)) == :headline_better
}

test "a month with no headline isn't an improvement" {
  expect judge(figures(200, 300), figures(none, 400)) == :no_comparison
  expect judge(figures(none, 300), figures(100, 400)) == :no_comparison
}

test "a change too small to show isn't called misleading" {
  expect judge(figures(204, 300), figures(196, 400)) == :quietly_older
  expect judge(figures(200, 296), figures(100, 304)) == :headline_better
}
