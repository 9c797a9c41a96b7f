import icons { Icon }
import router
import site
import widgets/shortcuts
import ./days { Day, day_named }
import ./game { game }
import ./progress { day_to_resume }
import ./views/almanac { Almanac }
import ./views/basket { Basket, Offers }
import ./views/dial { Dial }
import ./views/farmers { Farmers }
import ./views/harvest { Harvest }
import ./views/hint { HintNote }
import ./views/toolbar { Toolbar, carry_out, commands }
import ./views/wording { day_text }

const config = site.Config { base: "./" }

var shows_almanac = false

view Page() {
  live named_day = day_named(router.query("day"), router.query("date"))

  // The address always comes to name a day, so that a reload or a shared link opens the same one.
  task resume {
    run while @named_day is none

    router.replace(day_to_resume().address())
  }

  day = @named_day else return

  <DayScreen day={day} key={day}/>
  if @shows_almanac {
    <Almanac current={day} on.close={@shows_almanac = false}/>
  }
}

view DayScreen(day: Day) {
  live chapter = day.chapter()
  live play = game(day, @chapter.puzzle)
  var listener = shortcuts.Listener()

  <div
    class="page"
    on.keydown={if @listener.press(event, commands) is some(order) { carry_out(@play, order) }}
  >
    <header>
      <h1>"Hours at the Spring"</h1>
      <button class="ghost" on.click={@shows_almanac = true}>
        <Icon name={icons.calendar_days}/><span class="label">"Almanac"</span>
      </button>
    </header>
    <main>
      <hgroup>
        <h2><small>{day_text(day)}</small>" "{@chapter.title}</h2>
        <p>{@chapter.story}</p>
      </hgroup>
      <div class="village"><Farmers play={@play}/></div>
      <div class="spring">
        <Dial play={@play}/>
        <Toolbar play={@play}/>
      </div>
      <div class="choices">
        <Basket play={@play}/>
        <div aria-live="polite">
          if @play.hint is some(hint) { <HintNote play={@play} hint={hint}/> }
          if @play.word is none and @play.medal is some(medal) {
            <Harvest play={@play} day={day} medal={medal}/>
          } else {
            <Offers play={@play}/>
          }
        </div>
      </div>
    </main>
  </div>
}
