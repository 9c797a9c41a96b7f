// The built-in words. New puzzles are made from them, and they're the only words that can be found.
// So any change to them changes every date's puzzle, and can change any day's gleaner's target.
import ../rules/spelling { Word }

const word_file: Str = embed "words.txt"

pub const lexicon: List<Word> = word_file.words().list().filter_map(word => Word.of(word))
