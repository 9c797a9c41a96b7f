import site
import ./rules/board { Board }
import ./rules/season { chapters }
import ./views/dial { Dial }

const config = site.Config { base: "./" }

view Page() {
  <main>
    <h1>"Hours at the Spring"</h1>
    <Dial board={Board(chapters[0].puzzle)}/>
  </main>
}
