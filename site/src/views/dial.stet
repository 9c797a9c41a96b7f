// The clock of twenty-four letters, and the water that has been shared out on it.
import ../game { game }
import ../rules/clock { Hour, Stretch, hours_in_day, is_night }
import ./geometry { arc, band, middle_of, placed_at }
import ./ribbons { Ribbons }
import ./sky { Sky }
import ./speller { touch_letter }

const channel_radius = 276.0

pub view Dial(play: game) {
  <svg
    class="dial"
    id="dial"
    viewBox="-300 -300 600 600"
    role="img"
    aria-label="The dial, from midnight: {play.board.puzzle.dial}"
  >
    <circle class="stone" r="298"/>
    <circle class="channel" r={channel_radius}/>
    <Sky/>
    for hour in 0..hours_in_day { <Tile play={play} hour={hour}/> }
    for farmer, entry in play.board.shares key farmer {
      share = entry else continue
      <Stream play={play} farmer={farmer} stretch={share.stretch} key={share}/>
    }
    <Ribbons play={play}/>
    if play.hand.preview is some(share) {
      <Pool hours={share.stretch.hours()} caption="hours"/>
    } else {
      <Pool hours={play.board.spare_hours()} caption="spare"/>
    }
  </svg>
}

// An hour takes its owner's color, and its letter is ringed if the owner's word uses it. It's
// marked in gold while it supplies a letter of the word so far.
view Tile(play: game, hour: Hour) {
  live dial = play.board.puzzle.dial
  live owner = play.hand.previewed_board.owner_of(hour)
  live share = if @owner is some(owner) { play.hand.previewed_board.shares[owner] } else { none }

  // From the keyboard, a word is typed, and its hours are picked from the list of offers.
  <g
    class="tile color-{@owner else 0}"
    role="presentation"
    class.night={is_night(hour)}
    class.owned={@owner is not none}
    class.spelled={@share is some(share) and share.letter_hours(@dial).has(hour)}
    class.touched={play.field.draft.has(:touched(hour))}
    on.click={touch_letter(play, hour, event)}
  >
    <path d={band(180.0, 256.0, F64(hour), F64(hour + 1))}/>
    <text class="numeral" transform={placed_at(243.0, middle_of(hour))}>"{hour}"</text>
    <g transform={placed_at(207.0, middle_of(hour))}>
      <circle r="22"/>
      <text class="letter">"{Char(@dial[hour])}"</text>
    </g>
  </g>
}

// A farmer's water, in the channel that runs round the dial.
view Stream(play: game, farmer: Int, stretch: Stretch) {
  live from = F64(stretch.first)
  live to = F64(stretch.first + stretch.hours())

  // The round caps reach a little past each end of the path.
  live path = arc(channel_radius, @from + 0.24, @to - 0.24)

  // A name in the lower half runs counterclockwise, or it would be upside down.
  live is_low = is_night((stretch.first + stretch.hours() / 2) % hours_in_day)
  live baseline = if @is_low { arc(channel_radius, @to - 0.24, @from + 0.24) } else { @path }

  // The farmer's card does the same as this click, for the keyboard.
  <g class="stream color-{farmer}" role="presentation" on.click={play.hand.choose_farmer(farmer)}>
    <path class="flow-line" d={@path} pathLength="1"/>
    if play.medal is not none {
      <g class="current">
        <path d={arc(channel_radius - 11.0, @from + 0.3, @to - 0.3)}/>
        <path d={arc(channel_radius + 11.0, @from + 0.3, @to - 0.3)}/>
      </g>
    }
    <path id="baseline-{farmer}" d={@baseline}/>
    <text>
      <textPath href="#baseline-{farmer}" startOffset="50%">
        "{play.board.puzzle.farmers[farmer].name} · {stretch.hours()}"
      </textPath>
    </text>
  </g>
}

view Pool(hours: Int, caption: Str) {
  <g class="pool">
    <circle class="water" r="50"/>
    <circle class="ripple" r="47"/>
    <circle class="ripple late" r="47"/>
    <text class="figure" y="-9">"{hours}"</text>
    <text class="caption" y="21">{caption}</text>
  </g>
}
