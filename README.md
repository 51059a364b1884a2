# Why the Parts Differ

A sheet music shop keeps getting returns from customers who bought a part for the wrong instrument. This essay shows them why a flute, a clarinet, a horn and a saxophone read different notes to make the same sound. The reader drags a melody across four staves, reshapes a tune, guesses what each player must read, hears a wrong part clash, and changes the key. The last chapter tells her whether a part will do for her instrument.

It's one web page with no server, written in Stet, whose pages are experimental.

## Running it

You need Stet, and Node 22.15 or later.

    stet run --watch

1. Open http://127.0.0.1:8080, and scroll to the last chapter, "Before you buy".
2. Under **I play**, choose Tenor Saxophone in B♭.
3. Under **The part says**, choose Alto Saxophone in E♭.

The page answers "No. It sounds 5 semitones too low." Turn your sound on, and press **Hear** beside "The part in your hand" to hear the clash.

## Working on it

The tests also need Chromium, and Python 3.10 or later.

    stet test --scripts    # runs the tests, and the scripts in test/ on the built page
    stet test --browser    # also tries 200 made-up tunes, which takes about 50 minutes
    stet prove             # proves the claims
    stet release           # writes the site to site/dist

| In site/src | What it has |
|-|-|
| music/ | Pitches, keys, instruments, parts, whether a part will do, and the reader's tune |
| engraving/ | Which accidentals are printed, where things go on a staff, and the drawing of it |
| sound/ | The tones that a page of music makes, the synthesizer, and what's playing now |
| essay/ | The chapters, their figures, and what they share |
| helpers/ | What the page tests share, including two ways to read a staff |

The page uses the starter's look, icons, widgets/tabs, widgets/shortcuts, extra/undo and extra/data_table, whose cards would make twelve rows too long. The last chapter's choices are plain selects, since twelve names need no search. It leaves out extra/sortable, because the melody card reorders nothing, and two stands can hold copies of one part.

## The rules

A rule that's marked **Proved** holds for all twelve instruments and any melody and key, short of numbers so large that they overflow, with no check at run time. The proofs cover what the page works out. That it then draws, says and plays those answers, for the right tune and player, is only tested. So is every rule without the mark.

### Parts and keys

Outside the last chapter, the saxophone is an alto in E♭, the clarinet is in B♭, and the horn is in F.

- **Proved:** Pitches mean what they do on a piano, and each signature gives a major or natural minor scale from its keynote.
- **Proved:** A player with her own part sounds the melody's pitches, in its octave and rhythm, and so does the piano. With another's part she keeps the rhythm, and every note is out by the same distance. Among the essay's four players, that distance is never zero.
- **Proved:** Every note of a part, and its keynote, moves by the same number of letters and of semitones. Unless the part is respelled, that's the instrument's own interval. Transposing it back restores the original key and spelling, even if it was respelled.
- **Proved:** Just when a part would have seven or more sharps or flats, a key is found that sounds the same and has at most six. No other part is respelled. The score's concert staff gets a simpler key in the same way, but is never respelled.
- The simpler key is announced, and the part is respelled in it. A switch in the score keeps the strict key there, on the stands and in the last chapter, but a guess is always respelled. Below the stands, each part that's on any of them is announced once, by name and in the score's order.
- **Proved:** The notes that are found to be out of range are just those below an instrument's lowest note or above its highest, each once, in order and with its place in the tune. That goes by sound, so a horn can play B♯5.
- The limits are the written ranges in the page's table. A note that's past them is ringed and named in a warning. It's still played, though it can be too high or too low to hear.
- Under Transposed back, each part shows the tune again, keeps its rings and hides its announcement. Its warnings still name the written notes, and so begin "As written".

### Changing the tune

- The reader changes pitches and not rhythms, from an octave below the keynote to two above it. A note that she moves drops its accidental.
- **Proved:** A new key or octave moves every note by the same interval, which for a new octave is whole octaves. A new key's keynote stays in the same octave, from C up to B by sound, so two names for one key, such as B major and C♭ major, give the same pitches.
- **Proved:** A semitone step moves every note by one semitone, even between B and C, and keeps the rhythm, her changes and the mode. It's refused just when the keynote would go below C3 or above B5.
- **Proved:** After a semitone step, the key that she picked has her name for it, in any octave. Any other has the name with fewer sharps or flats, and the flats at six each. So from the key that she picked, as many steps down as up bring back the same tune and spelling.
- Her pick is remembered through changes to her notes, until she moves to another key on the spiral or starts from a song. Pressing the current key isn't a pick.
- A button whose step would be refused is disabled.
- Each change to the tune stops whatever is playing, and is one step to undo. Ctrl+Z and the Undo and Redo buttons, in the second chapter and the score, share one history, which has only the tune.
- A reload starts afresh with the essay's tune, and so does Back to a page that the browser hasn't kept.

### A mouse, a pen, a finger and the keys

- One note is always selected, which at first is note 1. The arrow keys select and move notes, Space or Enter sounds one, and Escape cancels a drag. The guess, the stands, the score's warnings and the last chapter wait for a dragged note to be let go.
- A mouse's main button picks up any note at once, and so does a finger in the second chapter. A pen does too, but on a screen that scrolls for a pen, it can drag only the selected note in the score.
- In the score, a finger drags only the selected note, on any of the five staves. So a swipe from that note, or a tap on it that slips, moves it. A swipe from any other note scrolls the page, and doesn't select, sound, stop or change anything.
- A tap selects a note and sounds it, and ends another finger's drag. On a note that a finger can't drag, a touch is a tap if it's lifted within 15 pixels of where it landed, before the page has begun to scroll.

### Whether a part will do

The last chapter knows twelve instruments, and its table gives each one's distance and limits under the name that's printed on its part.

- **Proved:** The answer is Yes exactly when she'd sound every note at the tune's own pitch and octave, and every written note is within her limits. If it gives a distance, that's how far out she'd be, and it's in octaves just when it's a whole number of them. Respelling changes none of this.
- The answer begins with Nearly if she'd be out by whole octaves, and No if she'd be out by anything else.
- **Proved:** "Look for" has just the parts that she'd sound at pitch, whatever the tune, and "This part suits" has just the instruments that would get a Yes. If any part gets her a Yes, her own does too.
- Both lists are in the table's order.
- The staves show the part in her hand, and her own below it unless the first is at pitch. Both are held to *her* limits, and grow to keep every note in view. They can't be dragged, and don't follow Transposed back.
- Each staff's button plays it on her instrument, with the piano playing her tune. Changing either choice stops that, but not another chapter's sound. Her choices outlast any change to the tune.

### The staves

- A note prints its accidental if the signature, or an earlier note on its line or space in that bar, would give it another. So it does if the latest earlier note of the same letter in its bar, in any octave, has a different one. It gets a reminder if the last note on its line or space was in the bar before, and had a different one. Nothing else is printed.
- **Proved:** A player gets the right note from the signature and the accidentals since the last bar line, whether she applies an accidental to its own line or space or to every octave. The signature's signs are in the usual order.
- **Proved:** Ledger lines go as far as the note, and no further. If a staff has room for its notes, a bar line falls between two of them just where the bar changes. That the page's staves have that room is only tested.
- **Proved:** Crowded note names are narrowed until there's a gap between each and the next, but never to less than a fair share of the space on one side. A name that has room keeps its width.
- The names are measured as they're drawn, and that gap is 2 pixels. A narrowed name keeps its height, and a long name gives way to a short one. A double flat or a triple sharp is squeezed to the width of one sign.
- A staff has the color of the instrument that it was written for. The instruments of one family share a color, a picture and a sound, and the piccolo is in the flute's.

### Sound

- **Proved:** Before anything is played, the synthesizer is told to stop what it was playing. That only one thing is then heard is only tested.
- A phone's browser allows no sound until a finger has been lifted, so the first note that she touches sounds when she lets go.

### The window

- The staff or control that she's using in the score stays within 2 pixels of where it is in the window, and her own scrolling is never undone. Nothing is held once she has scrolled it out of sight, or has gone on to another chapter's controls.
- That has two limits. It's done by scrolling, so the score may move in a window that's tall enough to show the page's end too. And on a narrow screen, undoing a new key can resize a staff, so its middle line is held, and its outer ones move by up to 2.3 pixels, or under 2 on a phone.
- The buttons that step a note or a guess stay still too.
- The page never scrolls sideways from 320 pixels up with the usual font, or from 360 up with a default font of up to 20 pixels. Each button shows its whole label, on two lines if need be, inside its figure's margins. A stand may shorten its part's name.
- In a window under about 625 pixels high, she scrolls further to reach Hear all four parts.
- On a phone, each row of the table is a name and a line of facts, under headings that stick to the top of the window.

## How the rest is tested

Only Chromium has been tried, with its own fonts. The touch screen and the pen are emulated, and nobody has listened to the page.

- **The page tests,** in site/src, compare what the page shows and the tones that it asks for with answers that were worked out by hand.
- **The staves** are played back by helpers/notes_from_layout.tests, from where Chromium has put each shape, and by both habits of reading an accidental. It knows a shape by its label, so it wouldn't notice a badly drawn sharp.
- **The chapters together** are checked by every_staff.tests, which works out afresh what each staff should show, play, ring and announce. It tries four chosen tunes, made-up ones with `--browser`, and all 144 pairs of the last chapter's choices on one tune.
- **The sound** is recorded by test/listen.py, which takes down each beat's pitches from the samples alone, to within 10 cents. It checks that nothing clips, and that each control is heard at a first tap. The recording is made offline, so it says nothing of a real device's delays, or of whether a horn sounds like a horn.
- **The other scripts** in test/ do what a page test can't. They watch the score in every frame with scroll anchoring on and off, measure the page from 320 to 1500 pixels in three sizes of font, compare colors, drag with a pen, and measure how far a swipe scrolls.
