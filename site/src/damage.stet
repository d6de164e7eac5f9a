// Tells the player when some of the logbook can't be read, and sets the damaged text aside.
// The shelf has nothing like this, and salvage.stet says why.
import storage
import widgets/toasts
import ./logbook { Logbook, storage_key }

// It's given what this tab has of the logbook. It checks by itself in two ways, and its owner also
// has to check before each save, which drops what can't be read.
pub helper monitor(current: Logbook) {
  // What the last check found. The same damage gets one notice for as long as it's what's stored.
  var reported: Text? = none

  // Another tab's damage may leave all that can be read as it was, and then only this hears of it.
  live other_tabs = storage.watch(storage_key, on.outside_change: check())

  // That hears nothing of this tab. So this finds damage as the page loads, and sees when a save
  // has cleared it, after which the same damage is news again.
  task this_tab {
    restart on current

    check()
  }

  // The copy is made each time, since there may have been no room for it before.
  pub fn check() {
    damaged = damaged_text()
    if damaged is some(text) {
      _ = Storage.set(:local, "logbook.unread", text)
      if @reported != text {
        toasts.show("Some saved progress couldn't be read.", kind: :warning, duration: 0s)
      }
    }

    @reported = damaged
  }
}

fn damaged_text() -> Text? {
  text = try Storage.get(:local, storage_key)
  if Logbook.read(text).is_whole { none } else { text }
}
