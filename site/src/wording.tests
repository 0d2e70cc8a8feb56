import ./rules/animal { Animal, Span }
import ./rules/call { Guess, Sway }

test "a length is in centimeters below a meter, and has no needless zeros" {
  expect [0, 99, 100, 105, 180, 1794].map(length)
    == ["0 cm", "99 cm", "1 m", "1.05 m", "1.8 m", "17.94 m"]
}

test "a miss says how far and which way" {
  misses =
    [400, 401, 500, 100].map(guess => miss(Call { animal: Animal { span: 400 }, guess, sway: 0 }))
  expect misses == ["exactly right", "under 1% too big", "25% too big", "75% too small"]
}

fn lesson_of(span: Span, sway: Sway, guess: Guess) -> Text {
  lesson(Call { animal: Animal { span }, guess, sway })
}

test "the lesson gives the sway over each size, to the nearest percent, halves up" {
  expect lesson_of(100, 80, 50)
    == "Your 80 cm of sway shifted it 80% of its width. At 50 cm, it would have shifted 160%."
  expect lesson_of(400, 10, 30)
    == "Your 10 cm of sway shifted it 3% of its width. At 30 cm, it would have shifted 33%."
  expect lesson_of(50, 80, 900)
    == "Your 80 cm of sway shifted it 160% of its width. At 9 m, it would have shifted 9%."
  expect lesson_of(600, 2, 170)
    == "Your 2 cm of sway shifted it under 1% of its width. At 1.7 m, it would have shifted 1%."
  expect lesson_of(200, 1, 210)
    == "Your 1 cm of sway shifted it 1% of its width. At 2.1 m, it would have shifted under 1%."
}

test "an exact guess has no second sentence, and no sway has no figures" {
  expect lesson_of(100, 80, 100) == "Your 80 cm of sway shifted it 80% of its width."
  expect lesson_of(100, 0, each(100, 200)) == "You didn't sway, so nothing showed its size."
}
