import ./animal { Animal, Span }
import ./call { Guess }

fn calls_on(span: Span, guesses: [Guess]) -> List<Call> {
  guesses.map(guess => Call { animal: Animal { span }, guess, sway: 30 })
}

test "a miss counts once it rounds to over 10%" {
  expect lean_at(:middle, calls_on(200, [221, 221, 221, 220]))
    == Lean { range: :middle, is_too_big: true, usual_miss: 11 }
  expect lean_at(:far, calls_on(500, [448, 448, 448, 448])) is none
  expect lean_at(:far, calls_on(500, [447, 447, 447, 448]))?.usual_miss == 11
}

test "misses in opposite directions, or at other distances, don't add up to a lean" {
  expect lean_at(:near, calls_on(100, [200, 200, 50, 50])) is none
  expect lean_at(:near, calls_on(100, [200, 100]) + calls_on(117, [300, 300])) is none
  expect lean_at(:near, calls_on(117, [300, 300])) is none
}

test "the figure is the median of just the misses that lean, halves up" {
  expect lean_at(:near, calls_on(100, [75, 30, 900, 80, 85]))
    == Lean { range: :near, is_too_big: false, usual_miss: 23 }
}
