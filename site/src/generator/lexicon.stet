// The words that new puzzles are made from. Any change to them changes every date's puzzle.
import ../rules/spelling { Word }

const word_file: Str = embed "words.txt"

pub const lexicon: List<Word> = word_file.words().list().filter_map(word => Word.of(word))
