// How figures are put into words.

pub fn length(centimeters: Int) -> Text {
  (meters, rest) = (centimeters / 100, centimeters % 100)
  if meters == 0 { return "{rest} cm" }
  if rest == 0 { return "{meters} m" }
  if rest % 10 == 0 { "{meters}.{rest / 10} m" } else { "{meters}.{rest.zero_pad(2)} m" }
}
