# You Came In, and Then

This is a small mystery for one player, in a web browser. Your car keys are missing, and you find
them by piecing last night together. The house shows 33 minutes of things being done, but you were
only awake in it for about 20, so some of it must have been someone else.

The house is printed in three inks. Blue is how it stands this morning, pink is what you remember,
and yellow is whatever you say wasn't you. There are 9,999 nights to solve, and six endings.

## Running it

The page is HTML and SVG, written in Stet, whose pages are experimental. Run these from this folder.

    stet run --watch                  # serves it at http://127.0.0.1:8080
    stet prove --thorough             # proves the claims
    stet test --thorough --scripts    # runs the tests, which need Chromium
    stet release                      # writes the site to site/dist

## Playing

Open http://127.0.0.1:8080/?night=1. If you've played that night before, use "Begin again" first.

1. Press "Look around the hall". The coat's close-up says "Two linings stick out like ears." It ends
   "On the collar, a handprint of plain rain.", so the coat was the first thing that was touched.
2. Choose "I hung up the coat". The page answers "No. That would have left it some other way."
3. Choose "I went through the pockets". The pink slides onto the blue, and the strip along the
   bottom says "1 of 22 minutes".
4. Press the post, in the picture. It says "On the top envelope, a tuft of wool." The wool came off
   the coat, so the post was next.
5. Choose "That wasn’t me". The page answers "Somebody else, then. You have 2 minutes back, and they
   have a little more ink."
6. That settles the hall. Press "Open the kitchen door", and you can look at the tap, the cup and
   the chair.

Go on until all fourteen things are accounted for. Then open the four drawers, use "Workings" to
find the one place that their clues leave, and search it. The caption under the picture always says
what to try next.

## The rules of the game

### The night

A night's number fixes what was done to each thing, in what order, how long you were awake, and
where the keys went. Each thing was disturbed once, and bears a mark from whatever was touched just
before it. The night doesn't fix who did what. That's up to you.

### Your account

You can tell what you did with a thing, or disown it. Disowning takes its minutes out of your story,
and gives them to the other figure, once. The figure does all that you've disowned, and nothing
else. You can reorder your story, and take back any recollection or denial, even after the ending. A
move leaves your other recollections and denials as they were, in their order.

A recollection is *in register* exactly when it's what was done, it's over by midnight, and
everything before it has been told earlier or disowned. So if you tell two acts out of order, only
the one that's too early is blamed. It's blamed on its mark if you've skipped the thing that marked
it, and otherwise on something missing from earlier. A recollection is judged wrong exactly when it
isn't what was done.

A thing is *settled* if it's in register or disowned, and a room is settled if all its things are.
Your account is *complete* once every thing is settled.

### Doors and drawers

A door or a drawer can be opened just while it's solid, which is when the room that you open it from
is settled. The stair gate waits for the kitchen and the front room instead. Denials alone can open
them all, and whatever you've opened stays open. Nothing can be said or opened in a shut room.

### Finding the keys

While your account is incomplete you can't search, retrace or ask, and there's no ending. Once it's
complete, and until you find the keys' place, you can search anywhere that's neither searched nor
crossed out.

If the keys were put down in an act that you disowned, you find only a gap. You then get them by
retracing every one of the figure's steps in the night's order, and asking. The figure never
refuses. Their trail needn't begin where the keys were. It's shown with the retraced steps first,
and the rest in the order of your denials, since the true order would give the puzzle away.

Retracing and asking start over just when your denials change, even if you then change them back.
After any other change, you're where you were as soon as the account is complete again.

### The endings

The ending depends on who had the keys, who has more minutes, and whether you kept none. If the keys
and most of the night were yours, it also depends on whether you used all your minutes. Neither the
clock nor the workings changes which ending you get.

### The clock

The clock starts at 8:00, never goes back, and stops at noon. A search that finds neither the keys
nor their gap takes 5 minutes. Each wrong guess while retracing takes 1, even if it's repeated.
Pressing a step that's already retraced is free, and so is everything else. You leave early at 8:00,
just in time up to 8:05, and after that so many minutes late.

### The workings

The workings are your guess at the order of the whole night. They have one row for each thing that's
now told or disowned.

- A thing joins at the bottom when it's told or disowned, and leaves when it's taken back.
- Disowning a told thing, or telling it another way, doesn't move it. Owning up to a disowned thing
  sends it to the bottom. Retracing moves no row.
- Your rows are always in your story's order. When you reorder the story, their rows keep their
  positions, and yours fill the rest. Only their rows can be moved in the workings.
- Any row can be crossed out or restored, and only by you. A cross stays with its thing through
  taking back and retelling, and crossing out a searched place undoes nothing.
- Moving, crossing out or restoring a row changes nothing outside the workings.

### Pressing a clue

Once its drawer is open, you can press a clue in the workings at any stage. That crosses out the
rows that it rules out, whether they're yours or theirs, searched or not.

- The egg timer rules out the things that took some other number of minutes.
- The note rules out the things in its room.
- The cassette rules out the thing that it names, and every row above it.
- The diary rules out the thing that it names, and every row below it.

The cassette and the diary go by your rows as they stand, and not by the true night. So if your
order is wrong they may cross out the keys' place, and you'll have to restore it. If the thing that
one names has no row, it crosses out nothing.

A press only adds ordinary crosses, and each is restored from its own row. A row that joins or moves
later isn't crossed out until you press again.

## The rules of the page

### What it shows

- A blank night has only the opening. The page's own "How to play" comes with your first move, under
  "Your story".
- You reorder your story by dragging along the strip. To move one of their rows, drag its handle, or
  tap it and then the new place, or press Space on it and use the arrow keys.
- "The keys" lists the four drawers at every stage, under the scene if there is one. Opening a
  drawer brings its clue into sight, and a move that reaches a new ending shows it. Every ending
  says when you leave.
- A row gives its thing's room and minutes, whose it is, the mark on it, and what it leaves on the
  hands. Nothing in the workings says whether your order is right.
- The open drawers' clues, and no others, stay in sight above the rows. Pressing one keeps your
  place, and a status line says how many rows are newly crossed out.
- During the search, the caption suggests restoring a place just when every unsearched one is
  crossed out.
- Wherever you search from, an empty search's result is brought into sight. A row offers a search
  whenever one is allowed there. If that finds nothing, you stay in the workings and the row says
  so. The row holds still, unless it was partly out of sight.
- The search button never covers a close-up's picture. At 390 by 800, a look brings the caption, the
  evidence, the choices and your minutes into sight.
- No button chooses a place for you, and the scene reads the same whether or not their trail begins
  at the keys. "Work out their trail" opens the workings at the topmost of their rows, as you've
  arranged them.
- During the retracing, the caption warns that the yellow trail is only in the order of your
  denials. Retraced steps have larger, outlined footprints, and are numbered from 1 on the strip,
  for a screen reader too.

### Nights and saves

The address names the night, so you can send it to a friend. Each night's moves are saved in the
browser, and its game, workings and clock are replayed from them. Nothing that you begin on one
night changes another, so when the night changes, whatever is lifted, dragged or held down is let
go.

"Begin again" asks first, and then forgets that night's moves, which clears its workings too. It's
the only way to get time back. It keeps the other nights, and the endings found.

An ending counts as found if the save has it, or if it has been on show since the page was loaded.
It's *on show* while you have a night open that stands at that ending. The move that reaches an
ending saves it. If the save loses it, it counts again once it's on show, and is saved again with
your next move on any night, or when you begin again. If you reload before then, it stops counting
until it's next on show.

A save from before there was a clock has the rows that its moves give, and is charged for its empty
searches alone.

### A damaged save

A save has three parts: "latest", "moves" and "endings". It's damaged if it lacks one, or holds
anything that the page doesn't know or can't read. That part, night's entry, move or ending is
skipped, and the rest is played. A second entry for the same night is skipped too. The page never
guesses what a misspelled part was, and if nothing can be read, you start blank.

Damage to one night's moves never changes another night, or the endings found, even if the save is
no longer JSON. If it loses a retraced step, the steps after it aren't charged as wrong guesses.

A line says that something was left out, until your next move, or until you begin a night again. A
press that changes nothing isn't a move. When the line goes, the old text is set aside under
"you-came-in.unread".

## Limits

- The page has only been tried in Chromium, and with no real screen reader. No person has played it
  yet.
- In a short window, the caption, the clock or the search button may need a scroll.
- A dragged row scrolls the rows only near the screen's edge.
- A lost move can cost the moves that depended on it, such as all that was said behind a lost door.
- A save that's damaged before its first night may lose them all. The line is shown.
- Damage that leaves a well-formed save, such as a changed night's number, can't be noticed.
- Damage that spells the start of another night's entry, such as `]],[6,[`, can't be told from a
  real entry, so it can change that night.

## What's proved

"The rules of the game" are proved for every night and any moves, as they're written in
site/src/rules. So are these promises.

- **No moves can change the night, or crash the rules.**
- **The clues suffice.** The four drawers' facts are all true of the keys' place, and together rule
  out every other. By the time that you may search, all four drawers will open. Going from mark to
  mark gives the true order, and no other.
- **You're never stuck.** From any muddle you can get the keys, if only by disowning everything.
  From a complete account you can get them without changing it, however late it is. If the rooms
  that you can reach are settled and there are others, a door can be opened.
- **The truth is accepted.** Whatever you disown, a true account of the rest is complete if it fits
  your minutes. One that runs over them never is, and a complete one shares out all 33 minutes.
- **Pressing a clue gives nothing away** beyond that clue. The egg timer and the note never cross
  out the keys' place, and nor do the others if your rows are in the true order.

Only these parts of the page are proved.

- A move is added to the end of its own night's moves. Neither that nor forgetting a night changes
  another night, or loses a saved ending.
- Once a damaged save has been cut into pieces, each night gets just its own readable moves, in
  order, and just the readable endings are kept.
- Choosing the caption never crashes.
- The code that forgets a night runs only after you confirm. That assumes Stet's experimental model
  of a page.

## What's only tested

The rest of "The rules of the page" is only tested, and so is all else that the page shows and does.
The proofs don't say what a sentence means or what's drawn, that the page gives the rules the right
night and moves, that it saves a press's crosses, or that the browser keeps your save. The tests
take in a second tab, the keyboard, a phone's screen and the example above. They also check these
things.

- **A night stays the same from one version to the next.** One checksum covers all 9,999, with their
  clues, as native code and as JavaScript. If it fails, mend the code and leave the checksum.
- **A night's route through the house makes sense.**
- **The clues suffice as they're worded,** and none suffices alone, on all 9,999 nights.
- **Words and drawings belong to their acts,** for all 42 acts, 14 marks and six endings. A drawing
  is known by a label on its telltale shape, so one that's redrawn under the same label is checked
  by eye.
- **The page tells you enough.** A test player wins three nights, which have all 42 acts between
  them, from the page's words alone. Another gets out of generated muddles by obeying the caption.
- **The workings read the same in the true order as in a wrong one.** That they look the same is
  checked by eye.
- **Damage to a save is noticed, and its pieces are found.** That a save which is passed as sound
  has lost nothing is checked each time one is read, by writing it back. The tests damage every
  place in a save, and check that sound saves, old ones too, load with no line.

No check can show that a person will read the prose as it's meant. The tests compare it with one
careful reading, which is written out by hand in site/src/reader.tests.

## The code

| In site/src | What it holds |
|-|-|
| rules/ | The rules of the game with their claims, and the save's format and salvage |
| prose/ | The evidence, memories, captions and endings |
| art/ | The drawings and where they go, which site/inks.css colors |
| app.stet, views/ | The page, with a view for each leaf of the notebook |
| address.stet | Which night is being played |
| save.stet | The browser's save, and the one way to change it |
| state.stet | The game that's replayed from the saved moves |
| endings_found.stet | Which endings count as found |
| moves.stet | What a control calls to change the game, and what a new one needs |
| leaves.stet, ids.stet | Which leaf is open, and what's brought into sight |
| player.tests, save_helpers.tests | The steps that the page tests share |

Each other .tests file is named for the code that it tests, or for its subject.

The page uses Stet's look, tabs, dialog and extra/sortable. It leaves out extra/zoomable, since the
close-up already enlarges whatever you choose, and extra/undo, since a recollection has to be taken
back in any order. Toasts and tooltips would hide words that a player needs to keep in sight. The
workings aren't an extra/data_table, since their order is set by hand, and never by sorting a
column.
