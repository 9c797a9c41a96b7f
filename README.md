# Hours at the Spring

A word puzzle about sharing water. A village divides its spring by the hour, and each of the 24
hours on the dial carries a letter. You give every farmer a word, and it claims all the hours from
its first letter to its last. Each crop needs its own amount, and some want it at night.

Pick a farmer, pick a word, and then pick one of the stretches that it offers, from the list or on
the dial. Make every plot thrive to win the day. Do it with the most letters possible for the finest
harvest. The almanac has a season of twelve days, and a generated puzzle for every date. There are
hints and Undo, and your shares and medals are kept in the browser.

    stet run --watch    # serves it at http://127.0.0.1:8080
    stet prove          # proves the rules
    stet test           # runs the tests, a few of them in Chromium
    stet release        # writes the site to site/dist

It's written in Stet, whose pages are experimental. It has only been tried in Chromium.

## The rules

From the brief:

- A word's letters appear clockwise in order, and may skip hours. Its farmer gets the whole stretch.
- A share is the exact count of hours from the first letter to the last, with both included.
- No hour belongs to two farmers, even where a stretch passes midnight.
- When a word fits in several ways, each distinct stretch is offered.

Where the brief is silent:

- A word fits within one turn of the dial, so no hour supplies two of its letters.
- Two spellings with the same first and last hour are one stretch.
- Each day has its own basket of built-in words, and a word goes to one farmer at most.
- Night is hours 18 through 5. A crop thrives if its hours are within its range, and enough of them
  are at night. Hours may be left spare.
- You may give a stretch that floods or parches a plot. One that runs into another farmer's hours is
  listed with the reason, but can't be given.

## What's proved

These hold for every dial, word and puzzle. The claims are in site/src/rules.

- **No hour and no word belongs to two farmers,** and every share is a word from the basket that's
  spelled clockwise from the share's first hour to its last. That's true of every board, including
  one that's read from a save (board.stet).
- **A share is refused only if it would break one of those rules.** Giving one or taking it back
  leaves everybody else's as it was (board.stet).
- **A stretch's hours and night hours are counted exactly** (clock.stet).
- **A word's list of offers has each stretch that it fits, once, and no others** (spelling.stet,
  offers.stet).
- **A crop thrives exactly when its needs are met,** and a day is solved exactly when they all do
  (crops.stet, board.stet).
- **The solver finds all of a puzzle's solutions, and nothing else** (solver.stet).
- **A hint only tells you to take a word back** if none of the solutions that it's given keeps all
  your shares. A share that it suggests is part of one that does (hints.stet).

## What's only tested

- All that the page draws and says, and what its buttons and keys do. Page tests read back the dial,
  the cards, the offers and the medals, and play the whole season through.
- Adding up letters and spare hours, and so the score that the finest harvest asks for.
- That every day of the season can be solved, and so can a generated puzzle. The generator plants a
  solution, and the tests solve its puzzles for a sample of seeds.
- That following the hints finishes a day.
- Saving, Undo, two tabs at once, and the layout on narrow screens.

## The code

| In site/src | |
|-|-|
| rules/ | The rules, the solver and the season, with no vars or views |
| generator/ | Makes a puzzle from a seed, out of the words in words.txt |
| days.stet | The days that can be played, and their addresses |
| game.stet, progress.stet | The state of a day's game, and the medals |
| app.stet, views/ | The page, with a style sheet beside each view |

A date's puzzle depends on the generator and on words.txt, so changing either changes them all.

The page uses Stet's look, icons, dialog, shortcuts and extra/undo. It leaves three parts that might
have fitted. The words are buttons and not a combobox, since there are fewer than twenty and they
have to be seen together. A hint is a note and not a toast, since it has to stay until the next move.
The farmers aren't tabs, since they all share one dial and each card has a second button.
