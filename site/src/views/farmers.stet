// A card for each farmer, with what the crop needs and what it's getting.
import icons { Icon }
import ../game { game }
import ./plot { Plot }
import ./wording { amount_text, health_text, need_text }

pub view Farmers(play: game) {
  <ul class="farmers" aria-label="Farmers" tabindex="-1">
    for index in 0..play.board.shares.size { <FarmerCard play={play} index={index}/> }
  </ul>
}

view FarmerCard(play: game, index: Int) {
  live farmer = play.board.puzzle.farmers[index]
  live is_chosen = play.hand.farmer == index

  <li class="farmer color-{index}" class.chosen={@is_chosen}>
    <button
      class="plain choose"
      aria-label={@farmer.name}
      aria-describedby="need-{index} getting-{index}"
      aria-pressed={@is_chosen}
      on.click={play.hand.choose_farmer(index)}
    >
      <span class="picture"><Plot crop={@farmer.crop} health={play.board.health_of(index)}/></span>
      <span class="title">
        <strong>{@farmer.name}</strong>" "<span class="crop">{@farmer.crop.name}</span>
      </span>
      <span class="need" id="need-{index}">
        <span><Icon name={icons.droplet}/>{need_text(@farmer.crop)}</span>
        if @farmer.crop.at_night > 0 {
          " " <span><Icon name={icons.moon}/>"{@farmer.crop.at_night}+ at night"</span>
        }
      </span>
      <span class="getting" id="getting-{index}">
        if play.board.shares[index] is some(share) and play.board.health_of(index) is some(health) {
          <span class="share"><b>{share.word}</b>" "<span>{amount_text(share.stretch)}</span></span>
          <span class="verdict" class.good={health == :thriving}>{health_text(health)}</span>
        } else {
          <span class="waiting">"No water yet"</span>
        }
      </span>
    </button>
    if play.board.shares[index] is not none {
      <button
        class="ghost icon small take-back"
        aria-label="Take back {@farmer.name}’s word"
        on.click={play.moves.take_back(index)}
      >
        <Icon name={icons.x}/>
      </button>
    }
  </li>
}
