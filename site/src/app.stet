import icons { Icon }
import router
import site
import ./days { Day, day_named }
import ./game { game }
import ./progress { day_to_resume }
import ./views/almanac { Almanac }
import ./views/basket { Basket, Offers }
import ./views/dial { Dial }
import ./views/farmers { Farmers }
import ./views/harvest { Harvest }
import ./views/help { Help }
import ./views/hint { ClueNote, HintNote }
import ./views/keys
import ./views/scrolling
import ./views/speller { Speller }
import ./views/targets { Targets }
import ./views/toolbar { Toolbar }
import ./views/valley { Valley }
import ./views/wording { day_text }

const config = site.Config { base: "./" }

type Leaflet = almanac | help

var open_leaflet: Leaflet? = none

view Page() {
  live named_day = day_named(router.query("day"), router.query("date"))

  // The address always comes to name a day, so that a reload or a shared link opens the same one.
  task resume {
    run while @named_day is none

    router.replace(day_to_resume().address())
  }

  day = @named_day else return

  <DayScreen day={day} key={day}/>
  if @open_leaflet is some(leaflet) {
    match leaflet {
      :almanac => <Almanac current={day} on.close={@open_leaflet = none}/>
      :help => <Help on.close={@open_leaflet = none}/>
    }
  }
}

view DayScreen(day: Day) {
  live chapter = day.chapter()
  live play = game(day, @chapter.puzzle)
  live scroller = scrolling.scroller(@play)

  <div
    class="page"
    style.--room-below="{@scroller.room_below}px"
    style.--room-above="{@scroller.room_above}px"
    on.keydown={keys.hear_on_page(@play, event)}
    on.mount={keys.listen_on_document(@play)}
  >
    <Valley board={@play.board}/>
    <header>
      <h1>"Hours at the Spring"</h1>
      <button class="ghost" on.click={@open_leaflet = :help}>
        <Icon name={icons.book_open}/><span class="label">"How to play"</span>
      </button>
      <button class="ghost" on.click={@open_leaflet = :almanac}>
        <Icon name={icons.calendar_days}/><span class="label">"Almanac"</span>
      </button>
    </header>
    <main>
      <hgroup>
        <h2><small>{day_text(day)}</small>" "{@chapter.title}</h2>
        <p>{@chapter.story}</p>
      </hgroup>
      <div class="village"><Farmers play={@play}/></div>
      <div class="spring-column">
        <div class="spring">
          <div class="clock"><Dial play={@play}/></div>
          <div class="tools"><Toolbar play={@play} scroller={@scroller}/></div>
        </div>
      </div>
      <div class="spelling"><Speller play={@play}/></div>
      <div class="choices">
        <div>
          <div aria-live="polite">
            if @play.notes.clue is some(clue) { <ClueNote clue={clue}/> }
          </div>
          <Targets play={@play}/>
        </div>
        <Basket play={@play}/>
        <div aria-live="polite">
          if @play.notes.hint is some(hint) { <HintNote play={@play} hint={hint}/> }
          if @play.hand.word is none and @play.medal is some(medal) {
            <Harvest play={@play} day={day} medal={medal}/>
          } else {
            <Offers play={@play}/>
          }
        </div>
      </div>
    </main>
  </div>
}
