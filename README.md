# Hours at the Spring

A word puzzle about sharing water. A village divides its spring by the hour, and each of the 24
hours on the dial carries a letter. You give every farmer a word, and it claims all the hours from
its first letter to its last. Each crop needs its own amount, and some want it at night.

Pick a farmer, pick a word, and then pick one of the stretches that it offers, from the list or on
the dial. Make every plot thrive to win the day. Do it with as many letters as the basket allows for
the finest harvest. You can also spell words that you spot on the dial, and win with the most of
those for the gleaner's harvest. Give hands a word that you've spelled on the dial straight to a
farmer, with those hours. The almanac has a season of twelve days, and a generated puzzle for every
date. There are hints, clues and Undo, and your shares, found words and medals are kept in the
browser.

    stet run --watch    # serves it at http://127.0.0.1:8080
    stet prove          # proves the rules
    stet test           # runs the tests, some of them in Chromium; --scripts adds those in test/
    stet release        # writes the site to site/dist

It's written in Stet, whose pages are experimental. It has only been tried in Chromium.

## The rules

From the brief:

- A word's letters appear clockwise in order, and may skip hours. Its farmer gets the whole stretch.
- A share is the exact count of hours from the first letter to the last, with both included.
- No hour belongs to two farmers, even where a stretch passes midnight.
- When a word fits in several ways, each distinct stretch is offered.

Where the brief is silent:

- A word fits within one turn of the dial, so no hour supplies two of its letters.
- Two spellings with the same first and last hour are one stretch.
- Each day has its own basket of built-in words. A share is a basket word or a found word, and a
  word goes to one farmer at most.
- Night is hours 18 through 5. A crop thrives if its hours are within its range, and enough of them
  are at night. Hours may be left spare.
- You may give a stretch that floods or parches a plot. One that runs into another farmer's hours is
  listed with the reason, but can't be given.
- A word that you point at is judged for its holder, and drawn in their color. If nobody holds it,
  it's judged for the chosen farmer. Its ribbons go to the farmer that they're judged for.
- A date's puzzle is the same for everyone, and never changes. "Today" is the player's own date.
- Each day has its own shares and medal, and playing it again never loses the medal. A day that
  opens already won gets its medal, if that wasn't saved.
- A move that leaves the day won scrolls to its medals and the link to the next day. That includes
  Undo and Redo, but not another tab's move, or opening a day that's already won.
- On anything wider than a phone, Undo, Redo and Clear stay under the pointer that pressed them,
  unless the move leaves the day won. That may add empty room to the page, until the next move.
- Undo lasts until you leave the day or reload, even after Clear. Another tab's move ends it too.
- A saved share or medal that can't be read is left out, and the others are kept.
- If the browser won't save, the page says so, and a day's shares and found words last only until
  you leave it. That notice may cover part of the page until it's dismissed. A browser that's killed
  can lose its last minute of saves.
- A medal that couldn't be saved stays in the almanac, and is saved with the next move, on any day
  and in any tab. Finding a word or opening a day saves it too. If room is short, medals are saved
  before shares. But a browser with no room for a medal may still take a move that needs less, such
  as a shorter word in place of a longer one, and a reload can then lose that medal.
- Tabs follow each other's moves. One that slept through some catches up at its next move, which
  then has to be made again. Browsers have no lock on this storage, so if two tabs save within a few
  milliseconds, the later one's shares or words stand.
- In high contrast, the cards and words have the theme's colors, and a thick ring marks the chosen
  farmer and the word in hand. The focus has a dashed ring. The pictures keep their own colors.

Gleaning:

- You spell a word by touching the dial's letters or typing, in either case. Spaces at its ends are
  ignored, and trying nothing does nothing. Try and Enter never change a share.
- Only A to Z count as letters. A key such as é doesn't begin a word, and a word that has one is
  refused.
- Enter tries a word, and Backspace rubs out, only while the focus is in the field. A finger on the
  dial doesn't put it there.
- A word that's in the basket or already found is picked up. Any other is refused if it isn't built
  in, or else if it has no stretch. Otherwise it's found and picked up, even if it suits no crop.
- Each try empties the field, and its reply stays until the next one.
- A letter that's typed anywhere goes to the word, unless a dialog is open, and is never a shortcut.
  Hint's key is `?`, outside the field.
- The keys for Undo and Redo work wherever the focus is, unless a dialog is open, or the focus is in
  the field and there's something in it, even a space. A key that's held down acts once.
- Found words are listed alphabetically, apart from the basket, and are played by the same rules.
  Each day keeps its own through Clear, Undo and reloads, and those of different tabs are all kept.
- A word outside the basket is useful if one of its stretches suits one of the day's crops.
- The finest harvest goes to any won board with at least the most letters that the basket alone
  allows. The page says that no way has more only if that's true with every built-in word.
- The gleaner's harvest goes to a won board that has as many found words as any won board could,
  were every built-in word found. It's kept beside the day's other medal, and is never lost. A day
  on which no won board can use a found word has no such medal and no Clue, and says so.
- Hints use only the basket and the words found so far. Finding a word puts a hint away.
- A clue gives the first hour and the length of an unfound word, from a board that earns the
  gleaner's harvest with the fewest words unfound. It stays the same until another word is found.
  The next one has to be asked for. A clue that none is missing goes at the next move.
- On a 390 by 664 phone, the whole dial, the word so far, Give and the reply are in sight together,
  until the day is won. The dial and the farmers' pictures are smaller on a short phone, and
  spelling scrolls to them if need be. On a phone, so does any move that leaves the day unwon,
  even if that moves the button that was pressed, and so does touching a ribbon or opening a day
  that's under way. Hint and Clue scroll to their notes. A phone is any window that's under 700
  pixels wide.
- A saved word that can't be found on its day is left out. So is a saved share whose word hasn't
  been found, and finding the word doesn't bring that share back.

Giving the hours that were touched:

- A touched hour is marked until its letter is rubbed out or the field empties. Editing in the field
  keeps the hours of the letters that it leaves alone. A letter that's typed or pasted has no hour,
  even if it replaces the same letter.
- Give is disabled unless there's a word so far, and each of its letters was touched. Spaces aren't
  letters.
- Give tries the word as Try does, and a word that Try refuses gets the same reply. Otherwise the
  chosen farmer gets it, from the first hour touched to the last, in place of any share they had,
  even if that floods or parches the plot. The hours touched in between don't matter.
- It's an ordinary move, and changes nobody else's share. One Undo reverses it, and the word stays
  found.
- If the word doesn't fit those hours, or another farmer has the word or one of the hours, no share
  changes and the reply says why. The word is still found, and the same farmer stays chosen. Its
  stretches are offered, unless another farmer holds it.
- A reply that says who has a share, or who is in the way, shows only while that's true.

## What's proved

These hold for every dial, word and puzzle. The claims are in site/src, most of them in rules/.

- **No hour and no word belongs to two farmers,** and every share is a basket word or a found word
  that's spelled clockwise from the share's first hour to its last. That's true of every board,
  including one that's read from a save (board.stet).
- **A share is refused exactly when it would break that rule, and the reason is true.** A farmer who
  is named really holds the word, or one of the hours. Giving a share or taking it back leaves
  everybody else's as it was (board.stet).
- **Trying a word finds it exactly when it's built in, fits the dial, and is new to you.** A word in
  the basket isn't new, and the reason for a refusal is true. Your found words are just the saved
  ones that can be found that day, in alphabetical order. A word is useful exactly when one of its
  stretches suits a crop. Counting the useful words is only tested (gleaning.stet).
- **A word so far has hours to give exactly when each of its letters was touched,** and they run
  from the first hour touched to the last. Rubbing out takes the last letter, and the rest keep
  their hours. Editing in the field never marks a new hour. It's only tested that the touched hours
  spell the word that's tried, and that an edit takes the hours from just the letters that it
  changes (draft.stet).
- **A list of saved shares that keeps the rules comes back whole.** Any other loses only shares that
  the rules refuse, and nobody gains one (board.stet). **No two days are saved under the same name**
  (days.stet).
- **A stretch's hours and night hours are counted exactly** (clock.stet), and the spare hours are
  just those that nobody has (board.stet).
- **A word's list of offers has each stretch that it fits, once, and no others,** each judged for
  the farmer that it names (spelling.stet, offers.stet). The hours that are picked for its letters
  have those letters, come in clockwise order, and lie within the stretch (puzzle.stet).
- **A crop thrives exactly when its needs are met,** and a day is solved exactly when they all do
  (crops.stet, board.stet).
- **The solver finds all of a puzzle's solutions, and nothing else.** They're just the boards that
  win the day, and have the same scores (solver.stet).
- **A won day is the finest harvest exactly when no way of watering everyone from the basket has
  more letters.** If the basket can win the day at all, that target can be reached (medals.stet).
- **Merging two collections of medals keeps each day's better one,** and adds no other
  (medals.stet). Merging the right ones, and keeping the gleaner's harvests, are only tested.
- **The gleaner's target can be reached, and no won board beats it.** Its medal goes to exactly the
  won boards that meet it, if it's above zero (gleaner.stet).
- **A clue points to a word that you haven't found,** on a board that earns the gleaner's harvest.
  It says that none is missing exactly when your words can earn that medal. It picks the board with
  the fewest words left to find, but counting those is only tested (clues.stet).
- **There's always a hint, until you reach its goal,** if the words you have can reach it. The goal
  is to water everyone, or the finest harvest once the day has a medal. Choosing between those two
  is only tested (hints.stet).
- **A hint's advice is sound.** A share that it suggests is for a farmer who has none, uses a word
  that you have, and leads to the goal with all your shares kept. It tells you to take a word back
  only if the words you have offer no such way, and then follows a way that takes back the fewest. A
  word that you haven't found might still save your shares (hints.stet).
- **A generated basket is in alphabetical order,** so it doesn't show which words were planted
  (generator.stet).

The proofs cover the rules, and not the page that uses them. Handing them the right puzzle, words,
farmer and targets (game.stet), saving, and drawing their answers are only tested. Nor do the proofs
say that a call ends, or that it doesn't panic. Indexes, sums and `require` lines that aren't proved
are checked at run time.

## What's only tested

- All that the page draws and says, and what its buttons and keys do. Page tests read back the dial,
  the cards, the medals and the offers, including words that fit 10 and 56 ways, and play the whole
  season through. They check which farmer's color a thing is given, and another test that the five
  colors differ.
- That a date's puzzle is the same for everyone, and stays so. The tests pin every puzzle of 2027,
  the lexicon and the season, and read two dates from the page in three time zones and languages.
- That every day of the season can be solved, and so can a generated puzzle. The generator plants a
  solution, and the tests solve every date of 2027 and a sample of other seeds.
- That today is the player's own date, and turns over at their midnight.
- That following the hints finishes a day, and that the shortest stretch is listed first.
- Spelling by touch and by keys, that it sets off no shortcut, and that trying changes no share.
- That Give goes to the chosen farmer and to nobody else, that its reply is true, and that one Undo
  reverses it and leaves the word found.
- That the page says "No way of watering everyone has more" only of a board with the best score that
  every built-in word allows. It's proved that no board beats that score.
- That a clue stays the same until a word is found.
- Writing shares, found words and medals to the browser and reading them back, including those that
  an earlier version saved, and saves that are partly damaged. That playing on never loses a medal,
  that a move saves those that were won with storage full, and that they come first if it nearly is.
- Undo, and two tabs at once, even if one has missed the other's moves. That Undo's key reverses one
  move, wherever the focus is, and that Undo, Redo and Clear stay under the pointer.
- That the page's text can be read in high contrast, and that the chosen farmer and word stand out.
  That's read from the screen's pixels, in Chromium's emulation of a light and a dark theme.
- The layout on narrow screens, and that the hint, the clue, the dial, the word so far, Give and the
  medals are in sight when they're needed. No test brings up a phone's own keyboard.

## The code

| In site/src | |
|-|-|
| rules/ | The rules, the solver and the season, with no vars or views |
| generator/ | Makes a puzzle from a seed, out of the words in words.txt |
| days.stet, today.stet | The days that can be played, their addresses, and which one is today |
| game.stet, progress.stet, saves.stet | The state of a day's game, the medals, and saved lists |
| app.stet, views/ | The page, with a style sheet beside each view |

The scripts in test/ drive the built site in Chromium from node, for what a page test can't set up:
forced colors, storage that's nearly full, and a scrollbar that takes up room.

A date's puzzle depends on the generator and on words.txt, so changing either changes them all,
and players lose the shares and words that they've saved. days.tests fails if that happens.

The page uses Stet's look, icons, dialog, shortcuts and extra/undo. It leaves three parts that might
have fitted. The words are buttons and not a combobox, since they have to be seen together, and
suggestions in the spelling field would give words away. A hint, a clue and a reply are notes and
not toasts, since they have to stay while the player thinks. The farmers aren't tabs, since they all
share one dial and each card has a second button.
