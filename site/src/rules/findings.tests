import ./animal { Animal }
import ./call { Guess }

fn call(sway: Sway, guess: Guess) -> Call { Call { animal: Animal { span: 100 }, guess, sway } }

// One call for each mark: "+" for a good one, and "-" for a bad one.
fn at(sway: Sway, marks: Str) -> List<Call> {
  marks.bytes.map(mark => call(sway, if mark == '+' { 100 } else { 200 }))
}

test "the need is the narrowest band with two good calls in three" {
  expect need(at(10, "+-+") + at(30, "+++") + at(80, "+++")) == :found(:narrow, 10)
  expect need(at(80, "+++") + at(10, "+--") + at(30, "-++")) == :found(:moderate, 30)
  expect need(at(10, "---") + at(30, "+-+-") + at(80, "++-")) == :found(:wide, 80)
}

test "the figure is the sway that was usually used, and not the band's limit" {
  expect need(at(12, "+") + at(29, "+") + at(15, "-") + at(60, "+")) == :found(:moderate, 15)
}

test "a lucky run at a narrow sway isn't believed when wider ones went badly" {
  expect need(at(10, "+++") + at(30, "---") + at(80, "+--")) == :not_found
  expect need(at(10, "++-") + at(30, "---") + at(80, "+++")) == :found(:wide, 80)
}

test "too few calls give no finding, however good they were" {
  expect need([]) == :too_few_calls
  expect need(at(10, "++") + at(30, "++") + at(80, "++")) == :too_few_calls
}

test "one or two calls at the widest sway that was tried give no finding, if they're all good" {
  expect need(at(10, "---") + at(80, "+")) == :too_few_calls
  expect need(at(30, "++") + at(10, "---")) == :too_few_calls
  expect need(at(10, "---") + at(80, "+-")) == :not_found
  expect need(at(10, "---") + at(30, "++") + at(80, "-")) == :not_found
  expect need(at(10, "+-+") + at(80, "+")) == :found(:narrow, 10)
}

test "a band's limits belong to it" {
  calls = at(0, "+") + at(10, "-") + at(11, "+") + at(30, "+") + at(31, "-") + at(80, "-")
  tallies = Band.all.map(band => tally(calls, least: band.least, most: band.most))
  expect tallies.map(it => (it.good, it.total)) == [(1, 2), (2, 2), (0, 2)]
}

test "the typical miss is the median" {
  expect typical_miss([]) is none
  expect typical_miss([call(5, 900), call(5, 96), call(5, 110)]) == 10
  expect typical_miss([call(5, 900), call(5, 96), call(5, 110), call(5, 85)]) == 13
}
