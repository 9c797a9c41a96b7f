// Reads a saved list of words or names. An entry that's damaged doesn't cost the others.
import json { RawJson }

pub fn read_texts(text: Str) -> List<Text>? {
  entries = try json.try_decode<List<RawJson>>(text)
  entries.filter_map(entry => json.try_decode<Text>(entry.text()))
}
