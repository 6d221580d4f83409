# You Came In, and Then

A small mystery in three inks. Your car keys are missing, and the house shows 33 minutes of things
being done last night. You were only awake in it for about 20.

    stet run --watch    # serves it at http://127.0.0.1:8080
    stet release        # writes the site to site/dist

It's a web page of HTML and SVG, written in Stet. Stet's pages are experimental, and this one has
only been tried in Chromium.

## How to play

- **Look at something blue.** It shows what was done to it, and bears a mark from whatever was
  touched just before: soot from the fire, sugar from the cup.
- **Say what you did,** in the order that you did it. If you're right, the pink slides into register.
  Once a room is settled, a door or a drawer turns solid. To change the order, drag along the strip.
- **Or say "That wasn't me".** You get the minutes back, and someone in yellow gains a little ink.
- **Find the keys** from what's in the four drawers, once the whole night is accounted for. If they
  were put down in an act that you disowned, retrace the other figure's steps, and ask.

There are 9,999 nights and six endings. The address names the night, so you can send it to a friend.
Your progress on each is kept in the browser.

A night fixes what was done, in what order, how long you were awake, and where the keys went. It
doesn't fix who did what. That's up to you, and it decides the ending. A disowned act settles its
part of a room just as a remembered one does, and a door that you've opened stays open.

## The rules, and what's proved

The rules are in site/src/rules, which has no vars or views. `stet prove` proves these of it.

- **One true night.** It's made from the seed alone, has each thing in it once, and no move changes it.
- **The clues suffice.** The four drawers' facts are all true of the keys' place, and together rule
  out every other. Going from mark to mark can only give the true order.
- **The truth is accepted.** Whatever you disown, a true account of the rest is complete if it fits
  your minutes, and no account that runs over them is. If the rooms that you can reach are settled
  and there are others, a door can be opened.
- **The inks don't lie.** A recollection is in register exactly when it's what was done, it's over
  by midnight, and everything before it has been told earlier or disowned. A door or a drawer opens
  only while it's solid.
- **Disowning an act gives its minutes back,** and gives them to the other figure, once.
- **The other figure does only what you've disowned,** and all of that. If they have the keys, you
  get them only by retracing every step and asking, and then they never refuse.
- **Any recollection or denial can be taken back,** even after the ending.

These are only tested.

- That the steps above add up to a game that can be won from any muddle. A test player finishes
  generated games, taking the order from the marks and the place from the drawers.
- Which ending you get, and that a night's route through the house makes sense.
- All that the page shows and does: the wording of the clues, the inks, the strip, the footprints,
  the captions, saving, a second tab, and a phone's screen.

No check can show that a person will read the prose as it's meant. Tests show only that every act
has its own evidence, and that every mark shares a word with just one thing's description.

## The code

| In site/src | |
|-|-|
| rules/ | The night, the clues, the account and the moves |
| prose/ | The evidence, memories, captions and endings |
| art/ | The drawings, and where they go. site/inks.css gives them their color |
| views/ | The page |
| state.stet | The saved moves, and the game that's replayed from them |

It uses Stet's look, tabs, dialog and extra/sortable. It leaves out extra/zoomable, since the
close-up already enlarges whatever you choose, and extra/undo, since a recollection has to be taken
back in any order. Toasts and tooltips would hide words that a player needs to keep in sight.
