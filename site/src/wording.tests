import ./rules/animal { Animal }

test "a length is in centimeters below a meter, and has no needless zeros" {
  expect [0, 99, 100, 105, 180, 1794].map(length)
    == ["0 cm", "99 cm", "1 m", "1.05 m", "1.8 m", "17.94 m"]
}

test "a miss says how far and which way" {
  misses =
    [400, 401, 500, 100].map(guess => miss(Call { animal: Animal { span: 400 }, guess, sway: 0 }))
  expect misses == ["exactly right", "under 1% too big", "25% too big", "75% too small"]
}
