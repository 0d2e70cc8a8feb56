type Move = push(i8) | set(Notch) | fire | show_sway | wait | deal(Rail, Range?) | flip_ghost

test "whatever the player does, the tally has each animal that the lasers landed on, once" (
  seed: Int,
  moves: List<Move>,
) {
  var practice = Practice(none, seed), verdicts = List<Bool>()
  var guess = 170, is_fired = false, is_counted = false
  for move in moves {
    match move {
      :push(distance) => practice.push(F64(distance))
      :show_sway => practice.show_sway()
      :flip_ghost => practice.is_ghost_on = not practice.is_ghost_on
      :set(notch) => {
        practice.set_notch(notch)
        if not is_fired { guess = size_at(notch) }
      }
      :fire => {
        practice.fire()
        is_fired = true
      }
      :wait => {
        practice.advance(1.0)
        span = practice.round.animal().span
        if is_fired and not is_counted { verdicts.push(1000 * (guess - span).abs() < 255 * span) }
        is_counted = is_fired
      }
      :deal(rail, range) => {
        practice.deal(rail, range)
        (guess, is_fired, is_counted) = (170, false, false)
      }
    }

    expect practice.tally() == Tally { good: verdicts.count(it => it), total: verdicts.size }
    expect practice.ghost()?.span == if practice.is_ghost_on or is_counted { guess } else { none }
  }
}

test "there's no clock, and the sway is all that was covered until the lasers were fired" {
  var practice = Practice(none, 1)
  for distance in [10.0, -25.0] {
    practice.push(distance)
    practice.advance(600.0)
  }

  practice.fire()
  expect practice.round.carriage().x == 0.0
  practice.push(40.0)
  practice.advance(5.0)
  expect practice.measured()?.sway == 25
}

test "a change of rail deals on from the same nine" (seed: Int) {
  var practice = Practice(none, seed), ranges = List<Range>()
  for i in 0..9 {
    ranges.push(practice.round.animal().range())
    practice.deal(Rail.all[i % 3], none)
  }

  expect Range.all.all(range => ranges.count(it => it == range) == 3)
}
