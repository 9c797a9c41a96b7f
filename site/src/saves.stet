// Reads and adds to a saved list of words or names.
import json { RawJson }
import storage

// An entry that's damaged doesn't cost the others.
pub fn read_texts(text: Str) -> List<Text>? {
  entries = try json.try_decode<List<RawJson>>(text)
  entries.filter_map(entry => json.try_decode<Text>(entry.text()))
}

// What the browser holds under a slot's key. After a failed save the slot can't tell, and its
// `change` never succeeds again if another tab has saved since.
pub fn stored<T: Owned>(key: Str, read: fn(Str) -> T?) -> T? { read(try Storage.get(:local, key)) }

// Saves the new entries, along with all that this tab shows and all that other tabs have saved.
pub fn add_texts(list: storage.slot<List<Text>>, key: Str, take added: List<Text>) {
  before = stored(key, read_texts) else []
  var after = copy before, listed = Set.of(before)
  for text in list.value + added {
    if listed.add(text) { after.push(text) }
  }

  if after != before or list.has_failed { list.set(after) } else { list.read_again() }
}
