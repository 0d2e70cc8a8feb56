// How figures are put into words.
import ./rules/animal { Range }
import ./rules/call { Call }

pub fn length(centimeters: Int) -> Text {
  (meters, rest) = (centimeters / 100, centimeters % 100)
  if meters == 0 { return "{rest} cm" }
  if rest == 0 { return "{meters} m" }
  if rest % 10 == 0 { "{meters}.{rest / 10} m" } else { "{meters}.{rest.zero_pad(2)} m" }
}

pub fn miss(call: Call) -> Text {
  if call.guess == call.animal.span { return "exactly right" }
  amount = if call.miss() == 0 { "under 1%" } else { "{call.miss().with_commas()}%" }
  "{amount} too {if call.is_too_big() { "big" } else { "small" }}"
}

pub fn animals_at(ranges: [Range]) -> Text {
  "{ranges.map(range => range.label.lower_ascii()).join(" and ")} animals"
}
