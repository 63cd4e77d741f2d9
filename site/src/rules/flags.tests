test "the flags stand further and further apart, up to twelve columns" {
  expect [1, 2, 3, 4, 5, 6, 7, 8, 9, 10, 11, 100].map(number => flag_column(number) + 1)
    == [5, 10, 16, 23, 31, 40, 50, 61, 73, 85, 97, 1165]
}

test "the next flag is the first whose column is beyond the perch's" {
  for column in 0..200 {
    expect flag_column(flag_after(column) - 1) <= column < flag_column(flag_after(column))
  }
}

test "a run's number is a whole number from 1 to 9999" {
  expect read_run_number("1") == 1 and read_run_number(" 9999 ") == 9999
  for entry in ["0", "10000", "2.5", "abc", "", "-1", "1e3", "1 2", "99999999999999999999"] {
    expect read_run_number(entry) is none
  }
}
