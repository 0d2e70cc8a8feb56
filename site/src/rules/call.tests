fn call(span: Span, guess: Guess) -> Call { Call { animal: Animal { span }, guess, sway: 10 } }

test "a miss is a percentage of the real size, whichever way it goes" {
  expect call(200, 200).miss() == 0
  expect call(200, 300).miss() == 50 and call(200, 300).is_too_big()
  expect call(200, 100).miss() == 50 and not call(200, 100).is_too_big()
  expect call(50, 900).miss() == 1700
}

test "a miss is rounded to the nearest percent" {
  expect call(300, 301).miss() == 0
  expect call(300, 302).miss() == 1
  expect call(300, 298).miss() == 1
}

test "each grade includes its limit" {
  grades = [110, 111, 125, 126, 150, 151].map(guess => call(100, guess).grade())
  expect grades == [:spot_on, :good, :good, :off, :off, :fooled]
  expect call(100, 75).is_good() and not call(100, 74).is_good()
}
