import widgets/dialog
import ./game
import ./keys
import ./luck { Luck, PureChance }
import ./rules/dive { Dive }
import ./saving/dive_log
import ./saving/unfinished
import ./scene/scene { Scene }
import ./views/log { DiveLog }
import ./views/practice_screen { PracticeScreen }
import ./views/save_notice { SaveNotice }
import ./views/sighting { Sighting }
import ./views/title { Title }

with Luck = PureChance {}

// The log is erased only once the player has said yes.
claim before dive_log.erase() { dialog.confirm returned true }

// Only these write to storage, so only they have to take care not to save over something newer.
claim never uses Storage.set except [dive_log.add, dive_log.erase, unfinished.save]

// A new dive takes the place of an unfinished one only once the player has said yes.
claim before game.start_dive() {
  unfinished.resumable_at is none or dialog.confirm returned true
}

// Only firing the lasers answers a sighting, and only moving on makes a new scene for one. Practice
// makes its own.
claim never uses Dive.answer except [game.fire_lasers]
claim never uses Scene.around except [game.go_on, game.show_practice]

// Nothing else changes a dive's animals or uses up its skips.
claim never uses Dive.skip except [game.skip_sighting]

view Page() {
  <main class="dark" on.keydown={keys.press(event)} on.keyup={keys.lift(event)}>
    <SaveNotice/>
    match game.phase {
      :title => <Title/>
      :log => <DiveLog/>
      :practicing(practice) => <PracticeScreen practice={practice}/>
      else => <Sighting/>
    }
    <dialog.ConfirmDialog/>
  </main>
}
