import ./call { Call }

fn guess_at(notch: Notch) -> Guess {
  var sizing = Sizing(Animal { span: 100 }, 10)
  sizing.set_notch(notch)
  sizing.guess()
}

test "the guess starts at 1.7 m, whatever the animal" (animal: Animal, sway: Sway) {
  expect Sizing(animal, sway).guess() == 170
}

test "the slider rises from 30 cm to 9 m" {
  expect guess_at(0) == 30 and guess_at(last_notch) == 900
  for notch in 0..last_notch { expect guess_at(notch) < guess_at(notch + 1) }
}

test "every animal can be guessed to within 3%" {
  for span in 50..=600 {
    expect List
      .filled_by(last_notch + 1, i => guess_at(i))
      .any(guess => Call { animal: Animal { span }, guess, sway: 0 }.miss() <= 3)
  }
}

test "small nudges add up, and those past the end don't" {
  var sizing = Sizing(Animal { span: 100 }, 10)
  for _ in 0..10 { sizing.nudge(0.2) }
  expect sizing.guess() == 180
  sizing.nudge(500.0)
  sizing.nudge(-1.0)
  expect sizing.guess() == 880
}
