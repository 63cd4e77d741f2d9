test "the flags are in the columns that the ticket gives" {
  expect [1, 2, 3, 4, 5, 6, 7, 8, 9, 10, 11, 100].map(number => flag_column(number) + 1)
    == [5, 10, 16, 23, 31, 40, 50, 61, 73, 85, 97, 1165]
}

test "the next flag is the first whose column is beyond the perch's" {
  for column in 0..200 {
    expect flag_column(flag_after(column) - 1) <= column < flag_column(flag_after(column))
  }
}
