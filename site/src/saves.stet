// All that the browser keeps: each save's key, and how it's read and added to. Players' browsers
// hold these keys, so they can't change, and saves.tests fails if one does.
import json { Json, RawJson }
import storage
import ./days { Day }
import ./rules/medals { Medal, best_of_both }
import ./rules/puzzle { Share }

// Each day's best medal, and the days that have the gleaner's harvest beside it.
pub live best_medals = collection("medals", Map<Text, Medal>(), read_medals, best_of_both)
pub live gleaned_days = collection("gleaned", List<Text>(), read_texts, merge_texts)

pub const shares_prefix = "shares/"

// A day's shares and found words. The handlers run when this tab takes in what another has saved.
pub helper day_saves(day: Day, on.other_tabs_move, on.other_tabs_find) {
  pub live shares = storage.slot(
    "{shares_prefix}{day.save_key()}",
    List<Share?>(),
    from_text: read_shares,
    on.outside_change: on.other_tabs_move(),
  )

  pub live found = collection(
    "found/{day.save_key()}",
    List<Text>(),
    read_texts,
    merge_texts,
    on.outside_change: on.other_tabs_find(),
  )
}

// A save that only grows, whichever tab adds to it. `merge` gives all that two values hold.
pub helper collection<T: Json + Copy + Equal + Owned>(
  key: Str,
  empty: T,
  read: fn(Str) -> T?,
  merge: fn(T, T) -> T,
  on.outside_change,
) {
  live slot = storage.slot(key, empty, from_text: read, on.outside_change: on.outside_change())
  pub live value = @slot.value
  pub live has_failed = @slot.has_failed

  pub fn read_again() { @slot.read_again() }

  pub fn add(added: T) { save(merge(@slot.value, added)) }

  pub fn save_again() { save(@slot.value) }

  // Saves these entries, along with all that other tabs have saved.
  fn save(entries: T) {
    before = stored() else empty
    after = merge(before, entries)
    if after != before or @slot.has_failed { @slot.set(after) } else { @slot.read_again() }
  }

  // What the browser holds. After a failed save the slot can't tell, and its `change` never
  // succeeds again if another tab has saved since.
  fn stored() -> T? { read(try Storage.get(:local, key)) }
}

fn merge_texts(held: List<Text>, added: List<Text>) -> List<Text> {
  var both = copy held, listed = Set.of(held)
  for text in added {
    if listed.add(text) { both.push(text) }
  }

  both
}

// `decode_saved` has the compiler check that old saves can still be read.
fn read_shares(text: Str) -> List<Share?>? {
  json.decode_saved<List<Share?>>(text) catch _ { salvage_list<Share>(text) }
}

fn read_medals(text: Str) -> Map<Text, Medal>? {
  json.decode_saved<Map<Text, Medal>>(text) catch _ { salvage_map<Medal>(text) }
}

fn read_texts(text: Str) -> List<Text>? {
  salvage_list<Text>(text).map(entries => entries.filter_map(entry => entry))
}

// These two read each entry by itself, so that one that's damaged doesn't cost the others.
fn salvage_list<T: Json + Owned>(text: Str) -> List<T?>? {
  entries = try json.try_decode<List<RawJson>>(text)
  entries.map(entry => json.try_decode<T>(entry.text()))
}

fn salvage_map<T: Json + Owned>(text: Str) -> Map<Text, T>? {
  var kept = Map<Text, T>()
  for key, entry in try json.try_decode<Map<Text, RawJson>>(text) {
    if json.try_decode<T>(entry.text()) is some(value) { kept[key] = value }
  }

  kept
}
