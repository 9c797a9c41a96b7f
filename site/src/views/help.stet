// The rules of the game, for the player.
import widgets/shortcuts
import ./harvest { GleanersMark, MedalMark }
import ./keys { commands }
import ./leaflet { Leaflet }

pub view Help(on.close) {
  <Leaflet title="How to play" on.close={on.close()}>
    <p>
      "The village has one spring, and shares it by the hour. Give every farmer a word, so that each crop gets the water that it needs."
    </p>
    <figure>
      <Example/>
      <figcaption>
        "WATER skips the H and the O, but claims them too. That makes seven hours."
      </figcaption>
    </figure>
    <ul>
      <li>
        "A word’s letters have to come in order, clockwise, within one turn of the dial. It may pass midnight."
      </li>
      <li>
        "The farmer gets every hour from the first letter to the last, with both included. If the word fits in several ways, you choose."
      </li>
      <li>"No hour belongs to two farmers, and no word does. Hours may be left spare."</li>
      <li>
        "Some crops need part of their water at night. That’s the dark half of the dial, from hour 18 through hour 5."
      </li>
      <li>"Undo lasts until you leave the day or reload, even after Clear."</li>
    </ul>
    <h3>"Gleaning"</h3>
    <ul>
      <li>
        "The dial holds more words than the basket. Touch its letters, or just start typing, and press Try. A word is found if it’s in the village’s list and fits the dial."
      </li>
      <li>
        "Found words are kept for that day, and are played like the basket’s. One is useful if it can suit one of the day’s crops."
      </li>
      <li>
        "Hint uses only the words you have. Clue gives the first hour and the length of a word that you still need for the gleaner’s harvest."
      </li>
      <li>
        "If you spell a word just by touching the dial, Give tries the word and hands it to the chosen farmer, from the first hour you touched to the last. It replaces any share they had."
      </li>
      <li>"Typing a letter anywhere begins a word. For a hint, press ? outside the field."</li>
    </ul>
    <h3>"Medals"</h3>
    <p class="prize"><MedalMark medal={:watered}/>"Make every plot thrive."</p>
    <p class="prize">
      <MedalMark medal={:finest}/>"Do it with at least as many letters as the basket alone allows."
    </p>
    <p class="prize">
      <GleanersMark/>
      "Do it with as many found words as could ever be used, for the gleaner’s harvest. A few days have none."
    </p>
    <div class="wide-only">
      <h3>"Keys"</h3>
      <shortcuts.Sheet commands={commands}/>
    </div>
  </Leaflet>
}

view Example() {
  <svg
    viewBox="0 0 396 62"
    role="img"
    aria-label="The letters U W H A T O E R S, with W to R claimed"
  >
    for i, letter in "UWHATOERS".chars.list() key i {
      <g
        transform="translate({22 + 44 * i} 40)"
        class.claimed={1 <= i <= 7}
        class.spelled={"WATER".chars.has(letter)}
      >
        <rect x="-21" y="-22" width="42" height="44" rx="5"/>
        <circle r="16"/>
        <text>"{letter}"</text>
      </g>
    }
    <path d="M 50 7 H 346"/>
  </svg>
}
