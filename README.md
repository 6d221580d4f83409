# You Came In, and Then

A small mystery in three inks. Your car keys are missing, and the house shows 33 minutes of things
being done last night. You were only awake in it for about 20.

    stet run --watch    # serves it at http://127.0.0.1:8080
    stet release        # writes the site to site/dist

It's a web page of HTML and SVG, written in Stet. Stet's pages are experimental, and this one has
only been tried in Chromium. No person has played it yet.

## How to play

- **Look at something blue.** It shows what was done to it, and bears a mark from whatever was
  touched just before: soot from the fire, sugar from the cup.
- **Say what you did,** in the order that you did it. If you're right, the pink slides into register.
  Once a room is settled, a door or a drawer turns solid. To change the order, drag along the strip.
- **Or say "That wasn't me".** You get the minutes back, and someone in yellow gains a little ink.
- **Find the keys** from what's in the four drawers, once the whole night is accounted for. If they
  were put down in an act that you disowned, retrace the other figure's steps, and ask. Their trail
  needn't begin where the keys were. "Work out their trail" opens the workings at the topmost of their
  rows, as you've arranged them, so it gives nothing away.
- **Work it out in "Workings".** Move their rows in among yours until the marks join up, and press
  each clue to cross out the places that it rules out.
- **Leave by 8:05.** It's 8:00, and only wrong guesses take time.

A blank night has only the opening. The page's own "How to play" comes with your first move, under
"Your story".

There are 9,999 nights and six endings. The address names the night, so you can send it to a friend.
Your progress on each is kept in the browser. Nothing that you begin on one night changes another:
when the night changes, whatever is lifted or being dragged is put back.

A night fixes what was done, in what order, how long you were awake, and where the keys went. It
doesn't fix who did what. That's up to you, and it decides the ending. A disowned act settles its
part of a room just as a remembered one does, so denials alone can open every door and drawer. A door
that you've opened stays open.

If you tell two acts out of order, only the one that's told too early is blamed. The one that's told
too late stays in register.

### The workings

There's a row for each thing that's now told or disowned. It gives the thing's room and minutes,
whose it is, the mark on it, and what it leaves on the hands. The open drawers' clues stay above the
rows. Their order is your guess at the whole night, and nothing says whether it's right.

- A thing joins at the bottom when it's told or disowned, and leaves when it's taken back.
- Disowning a told thing, or telling it another way, doesn't move it. Owning up to a disowned thing
  sends it to the bottom. Retracing moves no row.
- Your rows are always in your story's order. When you reorder the story, their rows keep their
  positions, and yours fill the rest.
- Only their rows can be moved here. Drag one's handle, or tap it and then the new place, or press
  Space on it and use the arrow keys.
- Any row can be crossed out or restored, and only by you. A cross stays with its thing through
  taking back and retelling. A crossed-out place can't be searched from anywhere, and crossing out a
  searched one undoes nothing. During the search, the caption suggests restoring a place just when
  every unsearched one is crossed out.
- A row offers a search whenever one is allowed there. If that finds nothing, you stay in the
  workings, and the row says so. It holds still, unless it was partly out of sight.

### Crossing out by a clue

Press a clue in the workings, at any stage, to cross out the rows that it rules out, whether they're
yours or theirs, searched or not. You keep your place, and a line says how many are newly crossed out.

- The egg timer rules out the things that took some other number of minutes.
- The note rules out the things in its room.
- The cassette rules out the thing that it names, and every row above it.
- The diary rules out the thing that it names, and every row below it.

**"Before" and "after" go by your rows as they stand,** and not by the true night, which the workings
must never give away. So if your order is wrong, the cassette or the diary may cross out the keys'
place, and you'll have to restore it. If the thing that one names has no row, it crosses out nothing.

These are ordinary crosses, and each is restored from its own row. A row that joins or moves later
isn't crossed out until you press again. A press never restores anything, and takes no time.

### The morning

The clock starts at 8:00, and stops at noon. A search that finds neither the keys nor their gap takes
5 minutes. Each wrong guess while retracing takes 1, even if it's repeated. Pressing a step that's
already retraced is free, and so is everything else. Wherever you search from, what an empty search
found is brought into sight.

Every ending says when you leave: early (8:00), just in time (up to 8:05), or so many minutes late.
The clock never changes which ending you get.

Each night saves its own workings and clock. Only "Begin again" gives time back, and it clears that
night's workings too. A save from before there was a clock has the rows that its moves give, and is
charged for its empty searches alone. If damage loses a retraced step, the steps after it aren't
charged as wrong guesses.

### A damaged save

A save has three parts: "latest", "moves" and "endings". It's damaged if it lacks one, or holds
anything that the page doesn't know or can't read. That part, night's entry, move or ending is
skipped, and the rest is played. So is a second entry for the same night. The page never guesses what
a misspelled part was. If nothing can be read, you start blank.

A line says that something was left out, until your next move, or until you begin a night again. Then
the old text is set aside, under "you-came-in.unread".

The ending that's on show always counts as found, even if the save has lost it. It's saved again with
your next move on any night, or when you begin again. A lost ending isn't counted until you open a
night that has it.

### Limits

- In a short window, the caption, the clock or the search button may need a scroll.
- A dragged row scrolls the rows only near the screen's edge.
- A lost move can cost the moves that depended on it, such as all that was said behind a lost door.
- A save that's damaged before its first night may lose them all. The line is shown.
- Damage that leaves a well-formed save, such as a changed night's number, can't be noticed. Nor can
  a false entry be told from a real one.

## The rules, and what's proved

The rules are in site/src/rules, apart from the page that shows them. `stet prove` proves these.

- **One true night.** It's made from the night's number alone, and has each thing in it once. A game
  is that night with your moves played in turn. No moves can change the night, or crash the rules.
- **The clues suffice.** The four drawers' facts are all true of the keys' place, and together rule
  out every other. By the time that you may search, all four will open. Going from mark to mark
  gives the true order, and no other.
- **You're never stuck.** From any muddle you can still get the keys, if only by disowning everything.
  Your account is complete once every thing is in register or disowned. Then you can get them without
  changing it, however late it is, though you may have to restore their place. If the rooms that you
  can reach are settled and there are others, a door can be opened.
- **The truth is accepted.** Whatever you disown, a true account of the rest is complete if it fits
  your minutes. One that runs over them is never complete. A complete one shares out all 33 minutes.
- **The inks don't lie.** A recollection is in register exactly when it's what was done, it's over
  by midnight, and everything before it has been told earlier or disowned. It's judged wrong exactly
  when it isn't what was done. A true one that's told too early is blamed on its mark if you've
  skipped the thing that marked it, and otherwise on something missing from earlier.
- **A door or a drawer can be opened just while it's solid,** which is when the room that you open it
  from is settled. The stair gate waits for the kitchen and the front room instead. Nothing is said or
  opened in a shut room.
- **Disowning an act takes its minutes out of your story,** and gives them to the other figure, once.
- **A move leaves the rest of your account alone.** Your other recollections and denials stay as
  they were, in their order.
- **Retracing and asking start over just when your denials change,** even if you then change them
  back. Nothing else that you do to your story undoes a retraced step, or your asking. While the
  account is incomplete you can't search, retrace or ask, and there's no ending. If you complete it
  again without touching your denials, you're where you were.
- **The other figure does only what you've disowned,** and all of that, once each. If they have the
  keys, you get them only by retracing every step in the night's order and asking, and then they
  never refuse. Their trail begins with the steps that you've retraced, and the rest is in the order
  of your denials, since the true order would give the puzzle away.
- **Any recollection or denial can be taken back,** even after the ending.
- **The ending fits the morning:** who had the keys, who has more minutes, whether you kept none,
  and, if the keys and most of the night were yours, whether you used all your minutes.
- **The workings have one row for each thing that's told or disowned,** and yours are in your story's
  order. Rows and crosses change just as "The workings" says above, so they give away neither the
  true order nor the keys' place.
- **Pressing a clue only adds crosses,** on just the rows that it rules out, and only if its drawer
  is open. It goes by your rows and that clue alone, so it gives nothing away. The egg timer and the
  note never cross out the keys' place. The cassette and the diary can, but only if your rows aren't
  in the true order. Saving the crosses and saying how many are only tested.
- **Moving, crossing out or restoring a row changes nothing outside the workings.** A place can be
  searched exactly when the search is on, and it's neither searched nor crossed out.
- **The clock** starts at 8:00, never goes back, and stops at noon. It moves by 5 for an empty
  search, by 1 for a wrong guess, and for nothing else. It alone decides whether you're early, just
  in time or late. Neither it nor the workings changes which ending you get.
- **A move is added to the end of its own night's moves,** and leaves the other nights alone.
- **A damaged save keeps what can be read.** Only the last step of that is proved: given the save's
  pieces, each night gets just its own readable moves, in order, and you keep just the readable
  endings. Noticing the damage and finding the pieces are only tested, and some damage can't be
  noticed (see "Limits").

Two things outside that folder are proved too. Choosing the caption never crashes, and the code that
forgets a night runs only after you confirm. The second assumes Stet's experimental model of a page.

The proofs don't say what a sentence means or what's drawn, that the page gives the rules the right
night and moves, or that the browser keeps your save. These are only tested.

- **That a night stays the same from one version to the next.** One checksum covers all 9,999, with
  their clues, as native code and as JavaScript. If it fails, mend the code and leave the checksum.
- **That the clues suffice as they're worded,** and that none suffices alone, on all 9,999 nights.
- **That words and drawings belong to their acts:** the evidence, memory and drawing of all 42 acts,
  all 14 marks, and all six endings. A drawing is known by a label on its telltale shape, so a shape
  that's redrawn under the same label is checked by eye, which is enough.
- **That the page tells you enough.** A test player wins three nights, which have all 42 acts between
  them, from the page's words alone. Another gets out of generated muddles by obeying the caption.
- **That "The keys" lists the four drawers at every stage,** under the scene if there is one, and
  that opening one brings its clue into sight, on a phone too.
- **That the yellow trail doesn't mislead.** During the retracing, the caption says that it's only in
  the order of your denials. Retraced steps have larger, outlined footprints, and are numbered from
  1 on the strip, for a screen reader too.
- **That no button gives away their next step, or the keys' place.** None chooses a place for you, and
  the scene reads the same whether or not their trail begins at the keys.
- **That the workings' words give nothing away.** They read the same in the true order as in a wrong
  one, and show only the open drawers' clues. That they look the same is checked by eye.
- **That the page gives the time, the prices and when you leave,** and that the caption suggests
  restoring just when it should.
- **That the clues stay in sight of the rows,** and that pressing one, by pointer or keyboard, keeps
  your place. Its count is in a status line, but no real screen reader has been tried.
- **That nothing which is lifted, dragged or held down follows you into another night.**
- **That an empty search's result is in sight,** from all three leaves, in seven sizes of window.
- **That the search never covers a close-up's picture,** and that at 390 by 800 the caption, the
  evidence and the choices are in sight with your minutes. In a shorter window the caption gives way.
- **That a save which is passed as sound has lost nothing.** That's checked each time one is read, by
  writing it back. The tests damage every place in a save, and every choice of its parts, and check
  that sound saves, old ones too, load with no line.
- **That an ending which has been on show stays found,** however the save lost it.
- **That damage to one night's moves never changes another night, or the endings found,** even if
  the save is no longer JSON. That leaves out damage that spells the start of another night's entry,
  such as `]],[6,[`, which can't be told from a real one.
- That a night's route through the house makes sense, that a move which reaches a new ending shows
  it, and that forgetting a night keeps the others.
- All else that the page shows and does: the inks sliding, the buttons, the strip, the footprints,
  the browser's storage, old and edited saves, a second tab, the keyboard, and a phone's screen.

No check can show that a person will read the prose as it's meant. The tests compare it with one
careful reading, which is written out by hand in site/src/reader.tests.

## The code

| In site/src | |
|-|-|
| rules/ | The night, the clues, the account, the workings, ruling out, the clock, the moves and the save |
| prose/ | The evidence, memories, captions and endings |
| art/ | The drawings, and where they go. site/inks.css gives them their color |
| views/ | The page |
| state.stet | The saved moves, and the game that's replayed from them |

It uses Stet's look, tabs, dialog and extra/sortable. It leaves out extra/zoomable, since the
close-up already enlarges whatever you choose, and extra/undo, since a recollection has to be taken
back in any order. Toasts and tooltips would hide words that a player needs to keep in sight. The
workings aren't an extra/data_table, since their order is set by hand, and never by sorting a column.
