// A visit to practice, from opening it to leaving it.
import ./game
import ./luck { Luck }
import ./rules/animal { Range }
import ./rules/practice { Practice }

// Leaving goes back to where it was opened.
var is_from_log = false

pub fn start(range: Range?) {
  // Its animals come from a draw of their own, and not from the dive's.
  claim before Practice.new(chosen, seed) {
    chosen == range and last Luck.seed returned drawn and seed == drawn
  }

  @is_from_log = game.phase is :log
  game.show_practice(Practice(range, Luck.seed()))
}

pub fn change(make_change: pure fn(edit Practice)) {
  :practicing(shown) = game.phase else return
  var changed = copy shown
  make_change(edit changed)
  game.show_practice(changed)
}

pub fn leave() {
  if @is_from_log { game.show_log() } else { game.show_title() }
}
