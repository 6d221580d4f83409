# Reviews

Nothing here is still open. The bug and questions 5, 7 and 8 have been fixed. The owner settled the
others with no change, and README.md gives each as a rule or a limit.

## 2027-01-08, at d6c7226

One bug, which needs a damaged save. None was found in the rules, or in play from a sound save.

### Bug: one wrong letter in the save loses every night, and nothing says so

**Input.** Put this under "you-came-in" in the browser's local storage, and open night 1. It's a sound
save, except that "moves" has become "mover".

    {"latest":1,"mover":[[1,[{"disown":"coat"},{"disown":"post"}]],[6,[{"disown":"coat"}]]],"endings":["lodger"]}

**The right answer.** README.md says that when a save can't be read, a line says so, and the old text
is set aside under "you-came-in.unread". So either both nights are played, or that line is shown.

**What it did.** Nights 1 and 6 were blank, with no line. The next move replaced the save with one
that held only that move, and "you-came-in.unread" was never written. (The old text did turn up under
"you-came-in.replaced", which nothing tells the player.) With "ending" for "endings", the endings
found were lost in the same silent way.

### For the owner to decide

The first four are gaps or rules that README.md names. "The setup" is the one in TICKET.md's cases.

1. **Should a clue be able to cross out the keys' place?** On night 2, disown the coat, post, tap,
   cup, chair, record, fire, fern, stairs, cat, bath, mirror, window and book, open the drawers, and
   press the four clues. Just the mirror is left, which looks like the answer. Searching it finds
   nothing, and takes all five spare minutes. With that order of denials, and no row moved, the keys'
   place is crossed out on 4,265 of the 9,999 nights, and on 969 a single wrong place is left. The
   line that says "before" and "after" go by the rows is replaced at the first press, of any clue.
2. **Should the caption be kept in sight below 800 high?** A phone's browser bars often leave less.
   After the setup, look at the cup. At 390 by 664 the house covers nearly all of the caption, and at
   360 by 640 all of it.
3. **Should one damaged move cost so much?** Finish night 1 from the setup, and misspell
   "kitchen_door" in the save. The line is shown, but 9 of the 14 things are unexplained again, and
   reopening the door doesn't bring them back. Losing the quote before `moves"` blanks every night,
   though their entries are whole. That too shows the line.
4. **Damage that spells another night's entry does replace that night.** With `]],[6,[` among night
   1's moves, night 6 got the rest of them and lost its own. The line is shown, and it's unlikely to
   happen by accident.
5. **Should a phone show the result of an empty search?** At 390 by 800, after the setup, look at the
   window and press "Look for the keys here". "The keys" opens, but "Nothing." and the place marked
   "searched" are both below the screen. Only the clock shows what happened.
6. **Should dragging a row up to the clues scroll the rows?** At 390 by 800, with the last row
   theirs, scroll down and drag it up onto the clues. Nothing scrolls until the finger is near the top
   of the screen. Let go over the clues, and it lands among the rows that they hide.

### What was tried

All of it was on the built site, in Chromium. No screen reader or other browser was tried.

- 900 random steps on night 1, in two tabs and with reloads, against a separate model of README.md's
  rules: telling, disowning, taking back, reordering, moving and crossing out rows, pressing clues,
  searching, retracing and asking. The rows, crosses, counts, trails and clock always agreed.
- About 400 looks on eight nights at 390 by 800, in random play. The caption, evidence, choices and
  minutes were always in sight, and the choices held still.
- Double clicks and double taps on the buttons that change the scene, at several sizes, and Enter
  pressed twice. None cost time or changed the story.
- Moving rows by keyboard, tap and drag, pressing a clue while a row is lifted, and the clock at noon.
- A save cut short at every length, a repeated night, full storage, and a 2 MB save of 3,000 nights,
  which loaded in about a second. Odd addresses, and the site served from a folder.

## 2027-01-08, at c20adb5

A second review of the same code, which looked where the first didn't. No new bug was found. The bug
above still happens.

### For the owner to decide

These go on from the six above.

7. **Should a lifted block be put back when the night changes?** This is the nearest thing to a bug.
   After the setup, go to night 2, and tell the post and then the coat, in any way. Press Space on the
   post's handle on the strip, and use the browser's Back. The post is still lifted, now on night 1.
   Space puts it before the coat there, and night 1's account is no longer complete. The block can be
   seen to be lifted, and can be moved back.
8. **Should "Pick up their trail" open a place where every choice costs a minute?** After the setup,
   search the record, and press it. It opens the record, but their first step was the cup. So "They
   played a record out loud", which is true, gets "Not yet", and you can no longer leave early. The
   caption does ask which came first.
9. **Should the clock stay in sight on a phone that's held sideways?** At 844 by 340, after the
   setup, search the window from "Workings". Or search the record, look at it, and guess. The time is
   charged while the clock is above the screen.
10. **Should a look always show "Look for the keys here"?** After the setup, look at the window. At
    720 by 780, which is half of a laptop's screen, the clock covers nearly all of the button, though
    its price shows. At 900 by 610 and 844 by 340 it's scrolled out of sight.
11. **Should "How to play" be there before the first move?** A blank night has only the opening. That
    explains the inks, but not the workings or pressing a clue.
12. **One wrong digit in a night's number gives its moves to another night.** Save moves on night 1,
    and then on night 6. Change `[1,[` to `[6,[`: night 6 has night 1's moves and loses its own, and
    the line is shown. Change it to `[7,[`: night 1 is blank and night 7 has its moves, with no line.
    It's the gap of question 4, but it takes just one character.

### What was tried

All of it was on the built site, in Chromium. No screen reader, real phone or other browser was tried.

- 60 nights other than night 1, solved from the page's words by a separate player. It chose its own
  denials, kept totals such as 0, 16, 17 and all of its minutes, made some wrong guesses, and mostly
  changed its account after the ending. All 117 endings, of all six kinds, had the right title,
  minutes and leaving time. The clues always left one place, and a reload gave the same words and
  drawings.
- Back and Forward, Back while "Forget night" is asked, and coming back to a page that another tab
  had played on meanwhile. A script that's slow to arrive.
- Storage that's blocked, storage that's full and then freed, and a damaged save with no room to set
  it aside. Each time the game played on, and nothing saved was lost. A save that's damaged twice
  keeps both old texts.
- Positions in a save that are negative or as large as 64 bits allow, and 20,000 nested brackets.
  With 5,000 moves on one night, a move took at most 0.2 seconds.
- 50 drags along the strip, by mouse and finger, and six slow ones, whose gap never flickered or
  missed a place. Dragging between the strip and the workings, and leaving the workings with a row
  lifted. Tapping each block and label on a phone, and holding Enter down on nine buttons.
- From the search to the ending at 20 sizes, from 320 by 568 to 2560 by 1300, with tablets and
  sideways phones. Nothing scrolled sideways. Dark mode, forced colors, and a 24-pixel default font.
