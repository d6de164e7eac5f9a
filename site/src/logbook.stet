// The scores and the unfinished drives as they're saved, and how they're read back.
import json { Json }
import ./desert { Direction }
import ./salvage { Reading }

pub const storage_key = "logbook"

// Both maps are keyed by a route's id.
pub data Logbook { best: Map<Text, Int> = Map(), unfinished: Map<Text, List<Direction>> = Map() }
pub Logbook is Json { is_saved = true }

pub fn Logbook.drive_on(self, id: Str) -> List<Direction> { @unfinished.get(id) else [] }

pub fn Logbook.read(text: Str) -> Reading<Logbook> {
  if untouched(text) is some(kept) { Reading { kept, is_whole: true } } else { salvaged(text) }
}

// The logbook, if the text is just what this page would write for it. `salvaged` would give the
// same, but this is quicker, and Stet requires that a saved type is decoded whole somewhere.
// Decoding skips names that it doesn't know, so it isn't trusted by itself.
fn untouched(text: Str) -> Logbook? {
  decoded = try json.try_decode<Logbook>(text)
  if json.encode(decoded) == text { decoded } else { none }
}

// A name that's written twice, or an entry that's nested too deep, mustn't fail the whole text.
const forgiving = json.Options { allow_duplicates: true, keep_deeper_raw: true }

fn salvaged(text: Str) -> Reading<Logbook> {
  nothing = Reading { kept: Logbook {}, is_whole: false }
  doc = json.parse_with(text, forgiving) catch _ { return nothing }
  sections = doc.root().as_object() else return nothing
  best = salvage.read_map<Int>(sections, "best")
  unfinished = salvage.read_map<List<Direction>>(sections, "unfinished")
  Reading {
    kept: Logbook { best: best.kept, unfinished: unfinished.kept },
    is_whole: best.is_whole and unfinished.is_whole and not has_misnamed(sections),
  }
}

// Both sections are always saved, so an unknown one in place of either has a damaged name.
fn has_misnamed(sections: json.Members) -> Bool {
  names = sections.list().map(section => section.name)
  known = names.count(name => name is "best" | "unfinished")
  known < 2 and names.size > known
}
