# Reviews

## January 9, 2027, at 460d345

**No bug found.**

I played the built site in Chromium, by mouse, touch and keys.

- Random Give, Undo, Redo, Clear, taking back and reloading, on the twelve days and three dates, at
  390 by 664, 844 by 390 and 1366 by 650. Shares, found words, targets and medals matched a separate
  solver written from the rules. So did 120 lists of offers, 82 clues and 175 hints, on 24 days.
- Winning from the list, a ribbon, a hint and the keyboard, at eight sizes from 320 by 480 to 1920
  by 1080. The medals and the link were always in sight.
- Fast typing, typing behind a dialog, edits in the middle of a touched word, a simulated input
  method, emoji, and a paste of 50,000 letters. I had no real phone keyboard.
- Two tabs, damaged saves, full storage, bad addresses, Back, and the years 1 and 9999.
- Every date from 2025 to 2034 can be solved. Those with the most solutions (2026-06-22, with 1,367)
  and the most words to find (2032-10-10, with 387) open in under half a second.

### For the owner to decide

None of these loses work or gives a wrong answer. The first three are on a 390 by 664 phone, where
the dial, the word, Give and the reply are meant to be in sight until the day is won.

1. **Playing on after a win leaves half the dial off the screen.** On day 1, give 12, 14, 15, 16 and
   then 8, 9, 10, scroll up to Clear or Undo, and tap it. The top 158 of the dial's 330 pixels are
   out of sight. The next tap on an hour moves the dial by that much, under the player's finger.
   Should a move that leaves the day unwon scroll back to the dial?
2. **So, by less, does giving from the list, or Hint.** On day 1, tap WATER and then "6 to 11". The
   dial's top 79 pixels stay out of sight, and after Hint it's 60.
3. **The notice that saving failed covers the field, Give and the reply.** With storage full, give
   12, 14, 15, 16 on day 1. The notice stays until it's dismissed, and Dismiss is where Give was. It
   comes back at the win, over Next day.
4. **Enter doesn't try a word whose last letter was tapped with a finger.** With a touch screen and
   a keyboard, follow the ticket's case 5 by tapping. Enter does nothing, and SING stays in the
   field. Try works, and so does Enter after a mouse click.

## January 9, 2027, again, at 88cfdbf

**One bug found.** It's in how the page is drawn. I found none in the rules.

I played the built site in Chromium, and looked where the review above didn't.

- Dark mode, high contrast and a 24-pixel default font. High contrast and touch were emulated, and I
  had no other browser and no screen reader.
- Double clicks and taps on Give, Try, Hint, Clue, an offer, taking back and Next day, at five sizes.
  Fast taps round the dial, and a wide fingertip beside a ribbon.
- Typing after the button with the focus is disabled or removed, the field's own undo, shortcuts
  behind a dialog, and letters outside A to Z.
- Tabs on days 1 and 12 at once, a frozen tab, leaving the site and coming back, and storage that's
  blocked, cleared from another tab, or full and then freed. A killed browser.
- The site in a subfolder, and eight languages and time zones, from UTC−11 to UTC+14.
- Every date from 2000 to 2024 can be solved, by the project's own solver.

### The bug

**In high contrast mode, the chosen farmer's needs and the word in hand can't be read.**

- **Input:** turn on forced colors, as Windows' contrast themes do. In Chromium's DevTools, that's
  Rendering, "Emulate CSS media feature forced-colors". Open day 1, and click WATER.
- **Right answer:** Amina's card says "barley" and "5–6 hours", and the button says WATER, as
  legibly as the other cards and words. A player needs those hours to pick a share.
- **What it did:** in the light theme they're white on near white (#fff on #fffaf0, and on #fffdf8),
  so the button looks blank. In the dark theme they're black on dark blue (#000 on #25263c, and on
  #31324c). It happens to whichever farmer is chosen, and to the word on their card too.

### For the owner to decide

1. **Undo after a win moves the buttons, so a second Undo misses.** Win day 12 with Give, using the
   shares of the ticket's case 8, and press Undo twice without moving. Only one share goes. The
   buttons drop by 61 pixels at 1366 by 650, 118 at 390 by 664, and 132 at 768 by 1024, where the
   second tap lands on the dial and spells an A. This is akin to point 1 above, but isn't only on
   phones.
2. **A Clear can't be undone once you leave the day.** On day 1, give 12, 14, 15, 16, press Clear,
   open day 2 from the almanac, and go Back. The share is gone and Undo is disabled. Clear doesn't
   ask first, and neither README.md nor How to play says how long Undo lasts.
3. **When saving works again, only one of a day's two medals is saved.** With storage full, give 12,
   14, 15, 16 and 8, 9, 10 on day 1. Free the storage, win day 2, and reload. Day 1 has "Every plot
   watered", but has lost the gleaner's harvest, which the almanac showed until the reload. The page
   did warn at the first win.
4. **A killed browser loses a win without warning,** as README.md allows. Killed a second after day 1
   was won, it lost the shares, words and medals. After eight seconds it kept them.
5. **Only A to Z count as letters,** though README.md says that a letter typed anywhere goes to the
   word. Typing `éat` and Enter on a fresh page gets "AT isn’t in the village’s word list." With a
   Turkish keyboard's `ı` or `İ`, SING is refused as "SıNG" or "SİNG".
6. **Ctrl+Z doesn't undo a share after a click on the dial or on Try,** since those put the focus in
   the field. On day 1, give 12, 14, 15, 16, click 8, 9, 10 and Try, and press Ctrl+Z. Nothing
   happens, though the field is empty and Undo is enabled.
