import ./helpers { office_after_lurch }

test "an \"at least\" is rounded down, even from 76.9 days" {
  expect measure_reading(:eventual, office_after_lurch(), :june).in_words() == "at least 76 days"
}
