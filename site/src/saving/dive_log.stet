// The log as this tab knows it: the dives that are saved, and then any that it couldn't save.
import storage
import ../rules/dive { Dive }
import ../rules/logbook { Logbook, from_text, to_text }
import ./notice

const storage_key = "logbook"

// A slot whose save has failed stops following other tabs. So the log is read through one slot, and
// written through another.
live reader = storage.slot(storage_key, Logbook(), from_text: from_text, to_text: to_text)

live writer =
  storage.slot(storage_key, Logbook(), from_text: from_text, to_text: to_text, shows_notice: false)

// The dives that were finished here and couldn't be saved, oldest first.
var unsaved_dives = List<Dive>()

pub live logbook = @reader.value.followed_by(@unsaved_dives)

// This leaves out any that a duplicate of this tab has saved.
pub live unsaved_count = @logbook.dives.size - @reader.value.dives.size

// Whether what's saved isn't a list of dives at all.
pub live is_unreadable = @reader.is_unreadable

// Takes in any save of another tab's that this one hasn't heard of.
pub fn read_again() { @reader.read_again() }

pub fn add(finished: Dive) {
  @unsaved_dives.push(finished)
  read_again()
  @writer.set(@logbook)
  notice.report(:log, @writer.has_failed)
  if not @writer.has_failed { @unsaved_dives = [] }
}

pub fn erase() {
  @unsaved_dives = []
  @writer.set(Logbook())

  // Even an empty log takes room, but removing it doesn't.
  is_erased = not @writer.has_failed or Storage.set(:local, storage_key, none)
  notice.report(:log, not is_erased)
}
