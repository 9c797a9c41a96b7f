// What a finished day earns.
import json { Json }
import ./board { Board }

pub table Medal | title: Str {
  watered       | "Every plot watered"
  finest        | "The finest harvest"
}

Medal is Json

// `most_letters` is the best score that the puzzle allows.
pub fn medal_for(board: Board, most_letters: Int) -> Medal? {
  claim (result is not none) == board.is_solved()
  claim (result == :finest) == (board.is_solved() and board.letters() >= most_letters)

  if not board.is_solved() { return none }
  if board.letters() >= most_letters { :finest } else { :watered }
}

// Playing a day again never loses its medal.
pub fn better_of(held: Medal?, won: Medal) -> Medal {
  if held == :finest { :finest } else { won }
}
