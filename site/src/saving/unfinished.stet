// The dive that this tab hasn't finished, which is kept so that it can be resumed.
import storage
import ../rules/bookmark { Bookmark, from_text, newer }
import ./dive_log
import ./notice

const storage_key = "bookmark"

live slot =
  storage.slot(storage_key, Bookmark {}, from_text: from_text, area: :session, shows_notice: false)

// What the page came back to after Back or Forward, which stands in for the slot until its next
// save. Coming back doesn't itself save anything.
var caught_up: Bookmark? = none

pub live bookmark = @caught_up else @slot.value

// The number of the sighting at which it can be resumed.
pub live resumable_at = if @bookmark.dive is some(left) and not left.is_finished() {
  some(left.answers.size + 1)
} else {
  none
}

pub fn save(latest: Bookmark) {
  had_failed = @slot.has_failed
  @slot.set(latest)
  @caught_up = none

  // A look saves at every centimeter, so a run of failures has just one notice.
  if @slot.has_failed != had_failed { notice.report(:unfinished_dive, @slot.has_failed) }
}

// Back and Forward bring a page back with its vars, though the tab may have played on in another.
task catch_up_on_return {
  loop {
    await Window.wait_for(["pagehide"])
    (held, text_then) = (copy @bookmark, stored_text())
    await Window.wait_for(["pageshow"])
    text_now = stored_text()
    found = from_text(text_now else "") else Bookmark {}
    @caught_up = unless_logged(if text_now == text_then { held } else { newer(held, found) })
  }
}

// This goes around the slot, which stops reading once a save has failed.
fn stored_text() -> Text? { Storage.get(:session, storage_key) }

// A browser may hand a page an old copy, of a dive that has since been finished.
fn unless_logged(latest: Bookmark) -> Bookmark {
  dive_log.read_again()
  if latest.dive is some(left) and dive_log.logbook.has(left) { Bookmark {} } else { latest }
}
