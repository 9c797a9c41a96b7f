# Reviews

## January 9, 2027, at 460d345

**No bug found.**

I played the built site in Chromium, by mouse, touch and keys.

- Random Give, Undo, Redo, Clear, taking back and reloading, on the twelve days and three dates, at
  390 by 664, 844 by 390 and 1366 by 650. Shares, found words, targets and medals matched a separate
  solver written from the rules. So did 120 lists of offers, 82 clues and 175 hints, on 24 days.
- Winning from the list, a ribbon, a hint and the keyboard, at eight sizes from 320 by 480 to 1920
  by 1080. The medals and the link were always in sight.
- Fast typing, typing behind a dialog, edits in the middle of a touched word, a simulated input
  method, emoji, and a paste of 50,000 letters. I had no real phone keyboard.
- Two tabs, damaged saves, full storage, bad addresses, Back, and the years 1 and 9999.
- Every date from 2025 to 2034 can be solved. Those with the most solutions (2026-06-22, with 1,367)
  and the most words to find (2032-10-10, with 387) open in under half a second.

### For the owner to decide

None of these loses work or gives a wrong answer. The first three are on a 390 by 664 phone, where
the dial, the word, Give and the reply are meant to be in sight until the day is won.

1. **Playing on after a win leaves half the dial off the screen.** On day 1, give 12, 14, 15, 16 and
   then 8, 9, 10, scroll up to Clear or Undo, and tap it. The top 158 of the dial's 330 pixels are
   out of sight. The next tap on an hour moves the dial by that much, under the player's finger.
   Should a move that leaves the day unwon scroll back to the dial?
2. **So, by less, does giving from the list, or Hint.** On day 1, tap WATER and then "6 to 11". The
   dial's top 79 pixels stay out of sight, and after Hint it's 60.
3. **The notice that saving failed covers the field, Give and the reply.** With storage full, give
   12, 14, 15, 16 on day 1. The notice stays until it's dismissed, and Dismiss is where Give was. It
   comes back at the win, over Next day.
4. **Enter doesn't try a word whose last letter was tapped with a finger.** With a touch screen and
   a keyboard, follow the ticket's case 5 by tapping. Enter does nothing, and SING stays in the
   field. Try works, and so does Enter after a mouse click.
