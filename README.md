# Hours at the Spring

Hours at the Spring is a word puzzle about sharing water, which you play in a browser. A village
divides its spring by the hour, and each of the 24 hours on the dial carries a letter. You give
every farmer a word, and it claims all the hours from its first letter to its last. Each crop needs
its own amount, and some want it at night, so a long word can flood one plot and leave the next dry.

You win a day by making every plot thrive. Each day has a basket of words to give, and you can find
more on the dial. The almanac lists a season of twelve days, and there's a new puzzle for every
date. Your shares, found words and medals are kept in the browser.

## Win your first day

You need Stet, and node 22.15 or later. Run this in the project's folder:

    stet run

1. Open http://127.0.0.1:8080/?day=1. Amina is chosen, and her barley needs 5 or 6 hours.
2. Click WATER in the basket, and then click "6 to 11". The word skips the H at hour 7 but claims
   it too, so Amina has six hours.
3. Bashir is now chosen, and his olives need 3 or 4 hours. Click FIG, and then click "13 to 16".
4. Both plots thrive, and you win the medal "The finest harvest", since no words in the basket could
   do it with more than your eight letters.

For this day's other medal, press Clear, and spell two words of your own. Click hours 12, 14, 15 and
16 on the dial, which spell SING, and press Give. Then click 8, 9 and 10, which spell ATE, and press
Give. That wins "The gleaner’s harvest". On later days, Hint and Clue can help.

The game is written in Stet, whose pages are experimental. It has only been tried in Chromium.

## Rules that must always hold

- A word's letters appear clockwise in order, within one turn of the dial, and may skip hours. Its
  farmer gets the whole stretch.
- A share is the exact count of hours from the first letter to the last, with both included.
- No hour belongs to two farmers, even where a stretch passes midnight, and no word does.
- When a word fits in several ways, each distinct stretch is offered. Two spellings with the same
  first and last hour are one stretch.
- Every share is a word from the day's basket, or a built-in word that you've found on that day.
- A date's puzzle is the same for everyone, and never changes.
- Playing a day again never loses its medals.

## The other rules

### Sharing the water

- Night is hours 18 through 5. A crop thrives if its hours are within its range, and enough of them
  are at night. Hours may be left spare.
- You pick a farmer, a word, and then one of its stretches, from the list or from the dial's
  ribbons.
- You may give a stretch that floods or parches a plot. One that runs into another farmer's hours is
  listed with the reason, but can't be given.
- A word that you point at is judged for its holder, and drawn in their color. If nobody holds it,
  it's judged for the chosen farmer. Its ribbons go to the farmer that they're judged for.
- Giving a share, taking one back, Clear, Undo and Redo are the moves. Undo lasts until you leave
  the day or reload, even after Clear. Another tab's move ends it too.

### Finding words

- You spell a word by touching the dial's letters or typing, in either case. Spaces at its ends are
  ignored, and trying nothing does nothing. Trying a word never changes a share.
- Only A to Z count as letters. A key such as é doesn't begin a word, and a word that has one is
  refused.
- A word that's in the basket or already found is picked up. Any other is refused if it isn't built
  in, or else if it has no stretch. Otherwise it's found and picked up, even if it suits no crop.
- Each try empties the field, and its reply stays until the next one. But a reply that says who has
  a share, or who is in the way, shows only while that's true.
- Found words are listed alphabetically, apart from the basket, and are played by the same rules.
  They stay found through Clear and Undo.
- A word outside the basket is useful if one of its stretches suits one of the day's crops.

### Giving the hours that you touched

- A touched hour is marked until its letter is rubbed out or the field empties. Editing in the field
  keeps the hours of the letters that it leaves alone. A letter that's typed or pasted has no hour,
  even if it replaces the same letter.
- Give is disabled unless there's a word so far, and each of its letters was touched. Spaces aren't
  letters.
- Give tries the word as Try does, and a word that Try refuses gets the same reply. Otherwise the
  chosen farmer gets it, from the first hour touched to the last, in place of any share they had.
  The hours touched in between don't matter. That's one move, and changes nobody else's share.
- If the word doesn't fit those hours, or another farmer has the word or one of the hours, no share
  changes and the reply says why. The word is still found, and the same farmer stays chosen. Its
  stretches are offered, unless another farmer holds it.

### Days and medals

- Each day has its own shares, found words and medals. "Today" is the player's own date.
- A won board earns "Every plot watered", or the finest harvest if it has at least the most letters
  that the basket alone allows. The page says that no way has more only if that's true with every
  built-in word.
- The gleaner's harvest goes to a won board that has as many found words as any won board could,
  were every built-in word found. It's kept beside the day's other medal. A day on which no won
  board can use a found word has no such medal and no Clue, and says so.

### Hints and clues

- Hints use only the basket and the words found so far. A move or a find puts a hint away.
- A clue gives the first hour and the length of an unfound word, from a board that earns the
  gleaner's harvest with the fewest words unfound. It stays the same until another word is found.
- The next clue has to be asked for, unless it's that none is missing. That one goes at the next
  move.

### Keys

- No key reaches the game while a dialog is open.
- A letter that's typed anywhere goes to the word, and is never a shortcut.
- Enter tries a word, and Backspace rubs out, only while the focus is in the field. A finger on the
  dial doesn't put it there.
- Escape puts down the word that you've picked. Outside the field, `?` asks for a hint.
- Ctrl+Z is Undo and Ctrl+Shift+Z is Redo, and Command will do for Ctrl. They work wherever the
  focus is, unless it's in the field and there's something in that, even a space. If one is held
  down, it acts once.

### Scrolling and screens

- A phone is any window that's under 700 pixels wide. On one that's 390 by 664, the whole dial, the
  word so far, Give and the reply are in sight together, until the day is won. The dial and the
  farmers' pictures are smaller on a short phone.
- Spelling scrolls to the dial and the word if need be. Hint and Clue scroll to their notes.
- A move that leaves the day won scrolls to its medals and the link to the next day. Another tab's
  move doesn't scroll, and nor does opening a day that's already won.
- On a phone, any other move scrolls to the dial and the word, even if that moves the button that
  was pressed. So does opening a day that's under way, or touching one of its ribbons.
- On anything wider, Undo, Redo and Clear stay under the pointer that pressed them, unless the move
  leaves the day won. That may add empty room to the page, until the next move.
- In high contrast, the cards and words have the theme's colors, and a thick ring marks the chosen
  farmer and the word in hand. The focus has a dashed ring. The pictures keep their own colors.

### Saving and tabs

- A saved share, word or medal that can't be read is left out, and the others are kept. So is a word
  that can't be found on its day, and so is a share whose word hasn't been found. Finding the word
  doesn't bring that share back.
- A day that opens already won gets its medals, if they weren't saved.
- If the browser won't save, the page says so, and a day's shares and found words last only until
  you leave it. That notice may cover part of the page until it's dismissed.
- A medal that couldn't be saved stays in the almanac, and is saved with the next move, on any day
  and in any tab. Finding a word or opening a day saves it too.
- If room is short, medals are saved before shares. But a browser with no room for a medal may still
  take a move that needs less, such as a shorter word in place of a longer one, and a reload can
  then lose that medal.
- A browser that's killed can lose its last minute of saves.
- Tabs follow each other's moves, and the words that they find are all kept. A tab that slept
  through some moves catches up at its next one, which then has to be made again.
- Browsers have no lock on this storage, so if two tabs save within a few milliseconds, the later
  one's shares or words stand.

## What's proved

`stet prove` shows that these hold for every dial, word and puzzle. Each names the file that has its
claims, and most of those are in site/src/rules.

- **No hour and no word belongs to two farmers,** and every share is a basket word or a found word
  that's spelled clockwise from the share's first hour to its last. That's true of every board,
  including one that's read from a save (board.stet).
- **A share is refused exactly when it would break that rule, and the reason is true.** A farmer who
  is named really holds the word, or one of the hours. Giving a share or taking it back leaves
  everybody else's as it was (board.stet).
- **Trying a word finds it exactly when it's built in, fits the dial, and is new to you.** A word in
  the basket isn't new, and the reason for a refusal is true. Your found words are just the saved
  ones that can be found that day, in alphabetical order. A word is useful exactly when one of its
  stretches suits a crop. Counting the useful words is only tested (gleaning.stet).
- **A word so far has hours to give exactly when each of its letters was touched,** and they run
  from the first hour touched to the last. Rubbing out takes the last letter, and the rest keep
  their hours. Editing in the field never marks a new hour. It's only tested that the touched hours
  spell the word that's tried, and that an edit takes the hours from just the letters that it
  changes (draft.stet).
- **A list of saved shares that keeps the rules comes back whole.** Any other loses only shares that
  the rules refuse, and nobody gains one (board.stet). **No two days are saved under the same name**
  (days.stet).
- **A stretch's hours and night hours are counted exactly** (clock.stet), and the spare hours are
  just those that nobody has (board.stet).
- **A word's list of offers has each stretch that it fits, once, and no others,** each judged for
  the farmer that it names (spelling.stet, offers.stet). The hours that are picked for its letters
  have those letters, come in clockwise order, and lie within the stretch (puzzle.stet).
- **A crop thrives exactly when its needs are met,** and a day is solved exactly when they all do
  (crops.stet, board.stet).
- **The solver finds all of a puzzle's solutions, and nothing else.** They're just the boards that
  win the day, and have the same scores (solver.stet).
- **A won day is the finest harvest exactly when no way of watering everyone from the basket has
  more letters.** If the basket can win the day at all, that target can be reached (medals.stet).
- **Merging two collections of medals keeps each day's better one,** and adds no other
  (medals.stet). Merging the right ones, and keeping the gleaner's harvests, are only tested.
- **The gleaner's target can be reached, and no won board beats it.** Its medal goes to exactly the
  won boards that meet it, if it's above zero (gleaners_harvest.stet).
- **A clue points to a word that you haven't found,** on a board that earns the gleaner's harvest.
  It says that none is missing exactly when your words can earn that medal. It picks the board with
  the fewest words left to find, but counting those is only tested (clues.stet).
- **There's always a hint, until you reach its goal,** if the words you have can reach it. The goal
  is to water everyone, or the finest harvest once the day has a medal. Choosing between those two
  is only tested (hints.stet).
- **A hint's advice is sound.** A share that it suggests is for a farmer who has none, uses a word
  that you have, and leads to the goal with all your shares kept. It tells you to take a word back
  only if the words you have offer no such way, and then follows a way that takes back the fewest. A
  word that you haven't found might still save your shares (hints.stet).
- **A generated basket is in alphabetical order,** so it doesn't show which words were planted
  (generator.stet).

The proofs cover the rules, and not the page that uses them. Handing them the right puzzle, words,
farmer and targets (game.stet and game/), saving, and drawing their answers are only tested. Nor do
the proofs say that a call ends, or that it doesn't panic. Indexes, sums and `require` lines that
aren't proved are checked at run time.

## What's only tested

- Page tests check what the page draws and says, and what its buttons and keys do. They read back
  the dial, the cards, the medals and the offers, including words that fit 10 and 56 ways, and play
  the whole season through. They check which farmer's color a thing is given, and another test
  checks that the five colors differ.
- A date's puzzle is the same for everyone, and stays so. The tests pin every puzzle of 2027, the
  built-in words and the season, and read two dates from the page in three time zones and languages.
- Every day of the season can be solved, and so can a generated puzzle. The generator plants a
  solution, and the tests solve every date of 2027 and a sample of other seeds.
- Today is the player's own date, and turns over at their midnight.
- Following the hints finishes a day, a clue stays the same until a word is found, and the shortest
  stretch is listed first.
- A word can be spelled by touch and by keys. That sets off no shortcut, and trying changes no
  share.
- Give goes to the chosen farmer and to nobody else, and its reply is true. One Undo reverses it and
  leaves the word found.
- The page says "No way of watering everyone has more" only of a board with the best score that
  every built-in word allows. It's proved that no board beats that score.
- Shares, found words and medals are saved under the same keys and in the same form as ever. They
  come back, even from a save that's partly damaged.
- Playing on never loses a medal. A move saves those that were won with storage full, and they come
  first if it nearly is.
- Undo and Redo step through the moves, and their keys act once, wherever the focus is. Two tabs can
  play at once, even if one has missed the other's moves.
- The page's text can be read in high contrast, and the chosen farmer and word stand out. That's
  read from the screen's pixels, in Chromium's emulation of a light and a dark theme.
- The page fits narrow screens, and the hint, the clue, the dial, the word so far, Give and the
  medals are in sight when they're needed. Undo, Redo and Clear stay under the pointer. No test
  brings up a phone's own keyboard.

## The code

    stet run --watch    # serves the game, and follows your edits
    stet prove          # proves the rules
    stet test           # runs the tests, some of them in Chromium; --scripts adds those in test/
    stet release        # writes the site to site/dist

| In site/src | What it has |
|-|-|
| rules/ | The rules, the solver and the season, with no vars or views |
| generator/ | The built-in words, in words.txt, and the code that makes a puzzle from a seed |
| days.stet, today.stet | The days that can be played, their addresses, and which one is today |
| saves.stet | Each save's key, and how it's read and added to |
| progress.stet | The medals that have been won |
| game.stet | One day's game, which joins the six parts below |
| game/goals.stet | The day's targets |
| game/ledger.stet | The day's shares and found words, saving them, and catching up with other tabs |
| game/hand.stet | The chosen farmer, the word in hand, and what's pointed at |
| game/moves.stet | Giving, taking back, Clear, Undo and Redo |
| game/field.stet | The word so far, Try, Give and the reply |
| game/notes.stet | The hint and the clue |
| app.stet, views/ | The page, with a style sheet beside each view |
| views/scrolling.stet | Where the page goes, and when |
| views/keys.stet | What each key does |

Tests are filed by subject, in a .tests file that's usually beside its code. The page tests share
the steps in player.tests, the named hours in spellings.tests, and the shares in saved_text.tests.
The scripts in test/ drive the built site in Chromium from node, for what a page test can't set up:
forced colors, storage that's nearly full, and a scrollbar that takes up room.

A date's puzzle depends on the generator and on words.txt, so changing either changes them all,
and players lose the shares and words that they've saved. days.tests fails if that happens.

The page uses Stet's look, icons, dialog, shortcuts and extra/undo. It leaves three parts that might
have fitted. The words are buttons and not a combobox, since they have to be seen together, and
suggestions in the spelling field would give words away. A hint, a clue and a reply are notes and
not toasts, since they have to stay while the player thinks. The farmers aren't tabs, since they all
share one dial and each card has a second button.
