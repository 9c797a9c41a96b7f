import icons { Icon }
import router
import site
import ./days { Day, day_named }
import ./game { game }
import ./views/almanac { Almanac }
import ./views/basket { Basket, Offers }
import ./views/dial { Dial }
import ./views/farmers { Farmers }
import ./views/wording { day_text }

const config = site.Config { base: "./" }

var shows_almanac = false

view Page() {
  live day = day_named(router.query("day"), router.query("date")) else Day.season(1)

  <DayScreen day={@day} key={@day}/>
  if @shows_almanac {
    <Almanac current={@day} on.close={@shows_almanac = false}/>
  }
}

view DayScreen(day: Day) {
  live chapter = day.chapter()
  live play = game(day, @chapter.puzzle)

  <div class="page">
    <header>
      <h1>"Hours at the Spring"</h1>
      <button class="ghost" on.click={@shows_almanac = true}>
        <Icon name={icons.calendar_days}/><span class="label">"Almanac"</span>
      </button>
    </header>
    <main>
      <hgroup>
        <h2><small>{day_text(day)}</small>" "{@chapter.title}</h2>
        <p>{@chapter.story}</p>
      </hgroup>
      <div class="village"><Farmers play={@play}/></div>
      <div class="spring"><Dial play={@play}/></div>
      <div class="choices">
        <Basket play={@play}/>
        <Offers play={@play}/>
      </div>
    </main>
  </div>
}
