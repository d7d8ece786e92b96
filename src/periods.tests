expect parse_day("9999-12-31") == end_of_calendar
expect parse_day("2027-02-29") is none
expect Term.days(7).starting(10) == Period { first: 10, last: 16 }
expect Term.days(Int.max_value()).starting(-5).is_endless()

test "a term fits a gap only if the gap is as long" {
  taken = [Period { first: 20, last: 29 }, Period { first: 0, last: 9 }]
  expect first_clear_start(taken, :days(10), 0) == 10
  expect first_clear_start(taken, :days(11), 0) == 30
  expect first_clear_start(taken, :endless, 0) == 30
}

test "nothing starts after a period with no end" {
  taken = [Period { first: 20, last: end_of_calendar }]
  expect first_clear_start(taken, :days(20), 0) == 0
  expect first_clear_start(taken, :days(21), 0) is none
  expect first_clear_start(taken, :days(1), end_of_calendar) is none
}

test "periods may start together, or lie inside one another" {
  taken = [
    Period { first: 0, last: 50 },
    Period { first: 0, last: 3 },
    Period { first: 5, last: 9 },
  ]
  expect first_clear_start(taken, :days(1), 0) == 51
}

test "a fixed last day leaves only the days up to it" {
  taken = [Period { first: 20, last: 29 }, Period { first: 0, last: 9 }]
  expect first_clear_start(taken, :until(9), 0) is none
  expect first_clear_start(taken, :until(each(10, 19)), 0) == 10
  expect first_clear_start(taken, :until(each(20, 29)), 0) is none
  expect first_clear_start(taken, :until(30), 0) == 30
}

expect first_clear_start([], :endless, 7) == 7
