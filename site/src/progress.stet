// What the browser remembers between visits.
import json { Json }
import storage
import widgets/toasts
import ./desert { Direction }
import ./route { Route, stars_for }

// Both maps are keyed by a route's id.
data Logbook { best: Map<Text, Int> = Map(), unfinished: Map<Text, List<Direction>> = Map() }
Logbook is Json { is_saved = true }

fn Logbook.drive_on(self, id: Str) -> List<Direction> { @unfinished.get(id) else [] }

// What could be read of some saved text, and whether that was all of it.
data Reading<T> { kept: T, is_whole: Bool }

const entry_by_entry = json.Options { allow_duplicates: true, keep_deeper_raw: true }

// Decoding skips names that it doesn't know, so it's trusted only if it gives the same text back.
fn read_logbook(text: Str) -> Reading<Logbook> {
  if json.try_decode<Logbook>(text) is some(sound) and json.encode(sound) == text {
    return Reading { kept: sound, is_whole: true }
  }

  read_each_entry(text)
}

// Each best and each drive is read by itself, so that damage to one costs no other.
fn read_each_entry(text: Str) -> Reading<Logbook> {
  unreadable = Reading { kept: Logbook {}, is_whole: false }
  doc = json.parse_with(text, entry_by_entry) catch _ { return unreadable }
  sections = doc.root().as_object() else return unreadable
  best = read_section<Int>(sections, "best")
  unfinished = read_section<List<Direction>>(sections, "unfinished")

  // Both sections are always saved, so an unknown one in place of either has a damaged name.
  names = sections.list().map(section => section.name)
  known = names.count(name => name is "best" | "unfinished")
  is_misnamed = known < 2 and names.size > known
  Reading {
    kept: Logbook { best: best.kept, unfinished: unfinished.kept },
    is_whole: best.is_whole and unfinished.is_whole and not is_misnamed,
  }
}

// An id that's written twice is left out, since choosing between the two would be a guess.
fn read_section<T: Json + Copy + Owned>(
  sections: json.Members,
  name: Str,
) -> Reading<Map<Text, T>> {
  var entries = Map<Text, T?>(), is_whole = true
  for section in sections {
    if section.name != name or not section.value.has_value() { continue }
    members = section.value.as_object() else {
      is_whole = false
      continue
    }

    for member in members {
      value = json.try_decode<T>(member.value.json())
      entries[member.name] = if entries.has(member.name) { none } else { value }
    }
  }

  var kept = Map<Text, T>()
  for id, value in entries {
    if value is some(sound) { kept[id] = sound } else { is_whole = false }
  }

  Reading { kept, is_whole }
}

fn readable_part(text: Str) -> Logbook? { read_logbook(text).kept }

live logbook = storage.slot("logbook", Logbook {}, from_text: readable_part)
live other_tabs = storage.watch("logbook", on.outside_change: report_damage())

// The damaged text that the player has been told of, for as long as it's what's stored.
var reported: Text? = none

task watch_for_damage {
  restart on @logbook.value

  report_damage()
}

// A save drops what can't be read, and its tab may have slept through the damage. So this also
// comes before each save, and keeps a copy.
fn report_damage() {
  told = @reported.take()
  text = Storage.get(:local, "logbook") else return
  if read_logbook(text).is_whole { return }
  _ = Storage.set(:local, "logbook.unread", text)
  @reported = text
  if told != text {
    toasts.show("Some saved progress couldn't be read.", kind: :warning, duration: 0s)
  }
}

// The fewest orders that the route has been won in.
pub fn best(charted: Route) -> Int? { @logbook.value.best.get(charted.id) }

pub fn stars(charted: Route) -> Int {
  best(charted).map(orders => stars_for(orders, charted.par)) else 0
}

pub fn unfinished(charted: Route) -> List<Direction> { @logbook.value.drive_on(charted.id) }

// A tab that was frozen can miss another's saves, so these replace only a drive that it has seen.
pub fn save_unfinished(id: Text, orders: List<Direction>) {
  seen = @logbook.value.drive_on(id)
  report_damage()
  @logbook.change(it => {
    if it.drive_on(id) == seen { it.unfinished[id] = orders }
  })
}

pub fn save_win(id: Text, orders: Int) {
  seen = @logbook.value.drive_on(id)
  report_damage()
  @logbook.change(it => {
    it.best[id] = min(orders, it.best.get(id) else orders)
    if it.drive_on(id) == seen { _ = it.unfinished.swap_remove(id) }
  })
}
