test "neighbours with the same value become one run" {
  expect cut(10, point => point is 4..=5, point => point + 1) == [
    Run { from: 0, to: 4, value: false },
    Run { from: 4, to: 6, value: true },
    Run { from: 6, to: 10, value: false },
  ]
}

test "a line of no length has no runs" {
  expect cut(0, point => point, point => point + 1).is_empty()
}
