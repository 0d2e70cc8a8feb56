import ../game

pub view DiveButton(...button) {
  <button
    class="primary"
    on.click={if game.resumable_at is none { game.start_dive() } else { game.resume_dive() }}
    ...
  >
    if game.resumable_at is some(number) {
      "Resume at sighting {number}"
    } else if game.logbook.dives.is_empty() {
      "Dive"
    } else {
      "Dive again"
    }
  </button>
}
