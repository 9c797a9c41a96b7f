// The clock of twenty-four letters.
import ../rules/board { Board }
import ../rules/clock { Hour, hours_in_day, is_night }
import ./geometry { band, middle_of, placed_at }
import ./sky { Sky }

pub view Dial(board: Board) {
  <svg
    class="dial"
    viewBox="-300 -300 600 600"
    role="img"
    aria-label="The dial, from midnight: {board.puzzle.dial}"
  >
    <circle class="stone" r="297"/>
    <circle class="channel" r="275"/>
    <Sky/>
    for hour in 0..hours_in_day {
      <Tile hour={hour} letter={Char(board.puzzle.dial[hour])}/>
    }
    <Pool hours={board.spare_hours()} caption="spare"/>
  </svg>
}

view Tile(hour: Hour, letter: Char) {
  <g class="tile" class.night={is_night(hour)}>
    <path d={band(180.0, 256.0, F64(hour), F64(hour + 1))}/>
    <text class="numeral" transform={placed_at(244.0, middle_of(hour))}>"{hour}"</text>
    <g transform={placed_at(209.0, middle_of(hour))}>
      <text class="letter">"{letter}"</text>
    </g>
  </g>
}

view Pool(hours: Int, caption: Str) {
  <g class="pool">
    <circle class="water" r="50"/>
    <circle class="ripple" r="47"/>
    <circle class="ripple late" r="47"/>
    <text class="figure" y="-9">"{hours}"</text>
    <text class="caption" y="21">{caption}</text>
  </g>
}
