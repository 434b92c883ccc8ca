fn figures(headline: Int?, open_age: Int?) -> Figures {
  Figures {
    headline: headline.map(total_days => Average { total_days, cases: 1 }),
    open_age: open_age.map(total_days => Average { total_days, cases: 1 }),
  }
}

test "it says how each figure moved" {
  expect commentary(figures(9, 4), figures(1, 30))
    == "The headline fell from 9 to 1 day. The average age of the waiting cases rose from 4 to 30 days."
  expect commentary(figures(3, none), figures(3, 13))
    == "The headline stayed at 3 days. The average age of the waiting cases is 13 days."
}

test "a figure that counts nobody isn't given as zero" {
  expect commentary(figures(9, 4), figures(none, none)) == "No case was closed. Nobody is waiting."
}

test "it says how the pile's size changed, unless there was no pile" {
  expect pile_sentence(24, 27) == "The pile grew from 24 to 27 cases."
  expect pile_sentence(16, 16) == "The pile stayed at 16 cases."
  expect pile_sentence(4, 1) == "The pile shrank from 4 to 1 case."
  expect pile_sentence(1, 0) == "The pile shrank from 1 to 0 cases."
  expect pile_sentence(0, 0) is none
}
