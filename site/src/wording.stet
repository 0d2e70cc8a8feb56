// How figures and findings are put into words.
import ./rules/animal { Range }
import ./rules/call { Call, shift_percent }
import ./rules/findings { Headline, Need }
import ./rules/leans { Lean }

pub fn length(centimeters: Int) -> Text {
  (meters, rest) = (centimeters / 100, centimeters % 100)
  if meters == 0 { return "{rest} cm" }
  if rest == 0 { return "{meters} m" }
  if rest % 10 == 0 { "{meters}.{rest / 10} m" } else { "{meters}.{rest.zero_pad(2)} m" }
}

pub fn miss(call: Call) -> Text {
  if call.guess == call.animal.span { return "exactly right" }
  off_by(call.miss(), call.is_too_big())
}

// A sentence whose figure, if it has one, is set off from the words around it.
pub data Sentence { opening: Text, figure: Text? = none, ending: Text = "" }

pub fn headline(found: Headline) -> Sentence {
  match found {
    :praise(told) => {
      opening = if told.holds_everywhere() {
        "You judge well with about "
      } else {
        "You judge {animals_at(told.ranges)} well with about "
      }

      Sentence { opening, figure: "{told.usual_sway} cm", ending: " of sway" }
    }
    :none_overall => Sentence { opening: "No sway has been enough overall" }
    :none_yet => Sentence { opening: "No sway has been enough yet" }
  }
}

// What "By distance" says of one distance.
pub fn need(found: Need) -> Text {
  match found {
    :found(_, sway) => "About {sway} cm is enough"
    :not_found => "Nothing is enough yet"
    :too_few_calls => "Dive more to find out"
  }
}

pub fn lean(found: Lean) -> Text {
  "You tend to call {animals_at([found.range])} {off_by(found.usual_miss, found.is_too_big)}"
}

fn off_by(amount: Int, is_too_big: Bool) -> Text {
  "{percent(amount)} too {if is_too_big { "big" } else { "small" }}"
}

fn percent(rounded: Int) -> Text {
  if rounded == 0 { "under 1%" } else { "{rounded.with_commas()}%" }
}

// What the sway showed, and what it would have shown if the guess were right.
pub fn lesson(call: Call) -> Text {
  if call.sway == 0 { return "You didn't sway, so nothing showed its size." }
  real = percent(shift_percent(call.sway, call.animal.span))
  shown = "Your {call.sway} cm of sway shifted it {real} of its width."
  if call.guess == call.animal.span { return shown }
  guessed = percent(shift_percent(call.sway, call.guess))
  "{shown} At {length(call.guess)}, it would have shifted {guessed}."
}

pub fn animals_at(ranges: [Range]) -> Text {
  "{ranges.map(range => range.label.lower_ascii()).join(" and ")} animals"
}
