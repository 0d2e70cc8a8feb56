import ../game
import ../saving/dive_log
import ../saving/unfinished

pub view DiveButton(...button) {
  <button
    class="primary"
    on.click={if unfinished.resumable_at is none { game.start_dive() } else { game.resume_dive() }}
    ...
  >
    if unfinished.resumable_at is some(number) {
      "Resume at sighting {number}"
    } else if dive_log.logbook.dives.is_empty() {
      "Dive"
    } else {
      "Dive again"
    }
  </button>
}
