// Reads saved JSON an entry at a time, so that damage to one entry costs no other. Nothing is
// mended by guessing. The logbook and the shelf are both read this way, and differ on purpose:
//
// - A lost score can't be had back. So `read_map` says whether it lost anything, and damage.stet
//   then shows a notice, and at once copies the text to "logbook.unread".
// - A route that's lost from the shelf comes back with its link. So `read_list` doesn't say, and
//   there's no notice. The only copy is the one that any slot makes at its next save, which is
//   "made-routes.replaced", or "made-routes.unread" if nothing could be read.
import json { Json }

// What could be read of some saved text, and whether that was all of it.
pub data Reading<T> { kept: T, is_whole: Bool }

// Choosing between two entries that have one name would be a guess, so neither is kept.
type Found<T> = sound(T) | unreadable | written_twice

// The entries of the section that has this name. One that's written twice is read as one section.
pub fn read_map<T: Json + Copy + Owned>(
  sections: json.Members,
  name: Str,
) -> Reading<Map<Text, T>> {
  var entries = Map<Text, Found<T>>(), is_whole = true
  for section in sections {
    if section.name != name or not section.value.has_value() { continue }
    members = section.value.as_object() else {
      is_whole = false
      continue
    }

    for member in members {
      entries[member.name] = if entries.has(member.name) {
        :written_twice
      } else if read_entry<T>(member.value) is some(value) {
        :sound(value)
      } else {
        :unreadable
      }
    }
  }

  var kept = Map<Text, T>()
  for id, found in entries {
    if found is :sound(value) { kept[id] = value } else { is_whole = false }
  }

  Reading { kept, is_whole }
}

// The entries of the list that has this name. It's none if the text has no such list.
pub fn read_list<T: Json + Copy + Owned>(text: Str, name: Str) -> List<T>? {
  doc = json.parse_with(text, json.Options { allow_duplicates: true }) catch _ { return none }
  items = try doc.at(name).as_list()
  items.list().filter_map(item => read_entry<T>(item))
}

fn read_entry<T: Json + Copy + Owned>(entry: json.Node) -> T? { json.try_decode<T>(entry.json()) }
