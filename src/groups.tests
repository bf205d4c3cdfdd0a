test "two nets are split into one each" {
  expect Test { net: 0, group: [4, 7] }.halves()
    == (Test { net: 0, group: [4] }, Test { net: 0, group: [7] })
}

test "the second half of an odd group gets the extra net" {
  expect Test { net: 9, group: [1, 2, 3, 4, 5] }.halves()
    == (Test { net: 9, group: [1, 2] }, Test { net: 9, group: [3, 4, 5] })
}
