// The shares that have been given out. A Board can only be changed here, so no handler and no saved
// game can break its claims.
import ./clock { Hour, hours_in_day }
import ./crops { Health }
import ./puzzle { Puzzle, Share }
import ./spelling { fits, trace_word }

// `shares` has an entry for each of the puzzle's farmers, in the same order.
pub type Board { pub readonly puzzle: Puzzle, pub readonly shares: List<Share?> }
  claim @shares.size == @puzzle.farmers.size
  // Every share is a basket word or a found word, spelled clockwise from its first hour to its
  // last.
  claim every entry in @shares {
    if entry is some(share) { is_on_offer(@puzzle, share) }
  }
  // No hour belongs to two farmers, and no word does.
  claim every i in 0..@shares.size {
    every j in 0..@shares.size {
      if i != j and @shares[i] is some(a) and @shares[j] is some(b) { are_apart(a, b) }
    }
  }

pub spec fn is_on_offer(puzzle: Puzzle, share: Share) -> Bool {
  (puzzle.words.has(share.word) or puzzle.found.has(share.word))
    and fits(puzzle.dial, share.word, share.stretch)
}

pub spec fn are_apart(a: Share, b: Share) -> Bool {
  a.word != b.word
    and every hour in 0..hours_in_day { not (a.stretch.covers(hour) and b.stretch.covers(hour)) }
}

// The last two cases hold the farmer who is in the way.
pub type Refusal = not_on_offer | word_taken(by: Int) | hours_taken(by: Int)

pub fn Board.new(take puzzle: Puzzle) -> Board {
  claim result.puzzle == puzzle and every entry in result.shares { entry is none }

  shares: List<Share?> = List.filled(puzzle.farmers.size, none)
  Board { puzzle, shares }
}

// Plays saved shares again, and leaves out any that the rules refuse, since anyone can edit a save.
pub fn Board.restored(take puzzle: Puzzle, saved: [Share?]) -> Board {
  claim result.puzzle == puzzle

  // Every move is saved and read back, so a save that keeps the rules has to come back whole.
  claim if is_lawful(puzzle, saved) { result.shares == saved }

  // Whatever the save holds, nobody gets a share that it doesn't give them.
  claim every farmer, entry in result.shares {
    entry is none or (farmer < saved.size and entry == saved[farmer])
  }

  // One bad share doesn't cost the others, since a share is left out only if it's refused.
  claim every farmer in 0..min(saved.size, result.shares.size) {
    if saved[farmer] is some(share) and result.shares[farmer] is none {
      not result.allows(farmer, share)
    }
  }

  var board = Board(puzzle)
  for farmer in 0..min(saved.size, board.shares.size) {
    share = saved[farmer] else continue
    board.give(farmer, share) catch _ { continue }
  }

  board
}

// Whether these shares keep the rules that a Board's do.
spec fn is_lawful(puzzle: Puzzle, shares: [Share?]) -> Bool {
  shares.size == puzzle.farmers.size
    and every entry in shares {
      if entry is some(share) { is_on_offer(puzzle, share) }
    }
    and every i in 0..shares.size {
      every j in 0..shares.size {
        if i != j and shares[i] is some(a) and shares[j] is some(b) { are_apart(a, b) }
      }
    }
}

// That covers every board that can be reached in play.
pub proof fn any_board_comes_back(board: Board) {
  claim Board.restored(board.puzzle, board.shares).shares == board.shares
}

// Whether the rules let this farmer have this share, in place of their own.
pub spec fn Board.allows(self, farmer: Int, share: Share) -> Bool {
  is_on_offer(@puzzle, share) and every other in 0..@shares.size {
    if other != farmer and @shares[other] is some(held) { are_apart(held, share) }
  }
}

// Why this farmer can't have this share. Their own share is never in the way, since it's replaced.
pub fn Board.refusal(self, farmer: Int, share: Share) -> Refusal? {
  claim (result is none) == @allows(farmer, share)

  // The reason is true, and the farmer that it names is really in the way.
  claim (result == :not_on_offer) == not is_on_offer(@puzzle, share)
  claim if result is some(:word_taken(other)) {
    other != farmer and 0 <= other < @shares.size and @shares[other]?.word == share.word
  }

  claim if result is some(:hours_taken(other)) {
    other != farmer
      and 0 <= other < @shares.size
      and @shares[other] is some(held)
      and any hour in 0..hours_in_day { held.stretch.covers(hour) and share.stretch.covers(hour) }
  }

  if not @puzzle.has_word(share.word) { return :not_on_offer }
  if trace_word(@puzzle.dial, share.word, share.stretch) is none { return :not_on_offer }
  if @holder_of(share.word) is some(holder) and holder != farmer { return :word_taken(holder) }

  for other, entry in @shares {
    if other != farmer and entry is some(held) and held.stretch.overlaps(share.stretch) {
      return :hours_taken(other)
    }
  }

  none
}

pub fn Board.give(edit self, farmer: Int, take share: Share) {
  require 0 <= farmer < @shares.size
  claim succeeds == (old @refusal(farmer, share) is none)
  claim if fails { identical(self, old self) } else { @shares[farmer] == share }
  claim keeps_others(old self, self, farmer)

  if @refusal(farmer, share) is some(refusal) { fail refusal }
  @shares[farmer] = share
}

// The board as it would be with this share given, or as it is if the share is refused.
pub fn Board.after_giving(self, farmer: Int, share: Share) -> Board {
  claim result.shares[farmer] == if @allows(farmer, share) { some(share) } else { @shares[farmer] }
  claim keeps_others(self, result, farmer)

  var after = self
  after.give(farmer, share) catch _ { return self }
  after
}

pub fn Board.take_back(edit self, farmer: Int) {
  require 0 <= farmer < @shares.size
  claim @shares[farmer] is none
  claim keeps_others(old self, self, farmer)

  @shares[farmer] = none
}

// Nobody loses water because of a change to somebody else's share.
spec fn keeps_others(before: Board, after: Board, farmer: Int) -> Bool {
  after.puzzle == before.puzzle and every other in 0..before.shares.size {
    other == farmer or after.shares[other] == before.shares[other]
  }
}

pub fn Board.owner_of(self, hour: Hour) -> Int? {
  claim if result is some(farmer) { 0 <= farmer < @shares.size }
  claim every farmer in 0..@shares.size {
    (result == farmer) == (@shares[farmer] is some(share) and share.stretch.covers(hour))
  }

  @shares.find_where(entry => entry is some(share) and share.stretch.covers(hour))
}

pub fn Board.holder_of(self, word: Str) -> Int? {
  claim if result is some(farmer) { 0 <= farmer < @shares.size }
  claim every farmer, entry in @shares { (result == farmer) == (entry?.word == word) }

  @shares.find_where(entry => entry is some(share) and share.word == word)
}

// This is none for a farmer who has no share yet.
pub fn Board.health_of(self, farmer: Int) -> Health? {
  claim result
    == @shares[farmer].map(share => @puzzle.farmers[farmer].crop.health_on(share.stretch))

  share = try @shares[farmer]
  @puzzle.farmers[farmer].crop.health_on(share.stretch)
}

pub fn Board.is_solved(self) -> Bool {
  claim result == every i, farmer in @puzzle.farmers {
    @shares[i] is some(share)
      and farmer.crop.least <= share.stretch.hours() <= farmer.crop.most
      and share.stretch.night_hours() >= farmer.crop.at_night
  }

  for farmer in 0..@shares.size {
    if @health_of(farmer) != :thriving { return false }
  }

  true
}

pub fn Board.thriving_count(self) -> Int {
  List.filled_by(@shares.size, farmer => @health_of(farmer)).count(health => health == :thriving)
}

pub fn Board.spare_hours(self) -> Int {
  claim result == range_list(0, hours_in_day).count(hour => not is_claimed(@shares, hour))

  proof hours_add_up(self, @shares.size)
  hours_in_day - @shares.sum(entry => entry?.stretch.hours() else 0)
}

spec fn is_claimed(shares: [Share?], hour: Int) -> Bool {
  any entry in shares { entry is some(share) and share.stretch.covers(hour) }
}

// No hour is counted twice, so the first `count` shares and the hours that they leave make a day.
proof fn hours_add_up(board: Board, count: Int) {
  require 0 <= count <= board.shares.size

  spec shares = board.shares[..count]
  claim shares.sum(entry => entry?.stretch.hours() else 0)
      + range_list(0, hours_in_day).count(hour => not is_claimed(shares, hour))
    == hours_in_day

  if count > 0 { hours_add_up(board, count - 1) }
}

// This says what the player's score is: a point for each letter of each word that's been given.
pub spec fn Board.score(self) -> Int { @shares.sum(entry => entry?.word.size else 0) }

pub fn Board.letters(self) -> Int {
  claim result == @score()

  @shares.sum(entry => entry?.word.size else 0)
}
