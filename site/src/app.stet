import site
import ./game { game }
import ./rules/season { chapters }
import ./views/basket { Basket, Offers }
import ./views/dial { Dial }
import ./views/farmers { Farmers }

const config = site.Config { base: "./" }

view Page() {
  live chapter = chapters[0]
  live play = game(@chapter.puzzle)

  <div class="page">
    <header><h1>"Hours at the Spring"</h1></header>
    <main>
      <hgroup>
        <h2>{@chapter.title}</h2>
        <p>{@chapter.story}</p>
      </hgroup>
      <div class="village"><Farmers play={@play}/></div>
      <div class="spring"><Dial play={@play}/></div>
      <div class="choices">
        <Basket play={@play}/>
        <Offers play={@play}/>
      </div>
    </main>
  </div>
}
