// What the player sees once every plot is thriving.
import icons { Icon }
import ../days { Day }
import ../game { game }
import ../rules/medals { Medal }
import ../today { calendar }

const gleaners_title = "The gleaner’s harvest"

pub view Harvest(play: game, day: Day, medal: Medal) {
  live dates = calendar()

  <section class="panel harvest" id="harvest">
    <div class="marks" id="medals">
      <MedalMark medal={medal}/>
      if play.is_gleaners_harvest { <GleanersMark/> }
    </div>
    <h2>{medal.title}</h2>
    <p>
      "Your words have {play.board.letters()} letters. "
      match medal {
        :watered => "The finest harvest has {play.goals.best_score}. Can you find it?"
        :finest if play.is_unbeatable => "No way of watering everyone has more."
        :finest => "The basket alone allows {play.goals.best_score}, but the dial’s words can beat yours."
      }
    </p>
    if play.is_gleaners_harvest {
      <h2>{gleaners_title}</h2>
      <p>"You’ve used as many found words as any won board could."</p>
    }
    if day.following(@dates.today) is some(next) {
      <a class="button primary" href={next.address()}>
        {invitation(day, next)}<Icon name={icons.arrow_right}/>
      </a>
    }
  </section>
}

table invitation(day: Day, next: Day) -> Str {
  _          | :season(_) => "Next day"
  :season(_) | :dated(_)  => "Play the daily spring"
  :dated(_)  | :dated(_)  => "Play the day before"
}

// A drop of water for a day that's watered, and a golden ear of wheat for the finest harvest.
pub view MedalMark(medal: Medal) {
  <span class="medal {medal.name}" role="img" aria-label={medal.title}>
    <Icon name={if medal == :finest { icons.wheat } else { icons.droplet }}/>
  </span>
}

pub view GleanersMark() {
  <span class="medal gleaner" role="img" aria-label={gleaners_title}>
    <Icon name={icons.sprout}/>
  </span>
}
