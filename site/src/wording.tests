test "a length is in centimeters below a meter, and has no needless zeros" {
  expect [0, 99, 100, 105, 180, 1794].map(length)
    == ["0 cm", "99 cm", "1 m", "1.05 m", "1.8 m", "17.94 m"]
}
