# Why the Parts Differ

An essay from a sheet music shop, on why a flute, a clarinet, a horn and a saxophone read different notes to make the same sound. It's one web page with no server, written in Stet. Stet's pages are experimental, and this one has been tried only in Chromium, with its scroll anchoring on and off. The instruments' pitches and rhythm are checked, but nobody has listened to them.

Turn the sound on, and read down the page:

- Drag a melody across the four players' staves, and see on a keyboard where each one's C comes out.
- Reshape a tune by dragging its notes, or with the arrow keys. Escape cancels a drag, and Ctrl+Z undoes a change.
- Slide that tune to where you think each player must read it, and check by ear.
- Hand someone the wrong part, and hear the clash.
- Change the key or the octave, or go a semitone at a time, and see the signatures, the accidentals and the range warnings follow.
- Say which of twelve instruments you play and what a part says, and find out whether it will do.

To work on it, with Node 22.15 or later, Chromium, and Python 3.10 or later:

    stet run --watch       # serves it at http://127.0.0.1:8080
    stet test --scripts    # runs the tests, and listens to and watches the built page
    stet test --browser    # also tries 200 made-up tunes, which takes about 50 minutes
    stet prove             # proves the claims
    stet release           # writes the site to site/dist

| In site/src | What it has |
|-|-|
| music/ | The rules: pitches, keys, instruments, parts, whether a part will do, and the reader's tune |
| engraving/ | Which accidentals are printed, where things go on a staff, how wide a name may be, and the drawing of it |
| sound/ | The tones that a page of music makes, the synthesizer, and what's playing now |
| essay/ | A file for each chapter, and what they share |

## A semitone at a time

Semitone down and Semitone up, in the score, move every note of the reader's tune by exactly one semitone. Major stays major, and minor stays minor. Each press is one step to undo, and stops whatever is playing.

- **The steps carry on** between B and C, into the next octave. The keynote stays from C3 to B5 by sound, and a button that would take it further is disabled.
- **A new key with two names** gets the one with fewer sharps or flats, and the flats at six each.
- **The key that she picked isn't new.** The brief says that transposing there and back restores the spelling. So if she picks F♯ major on the spiral, up and then down gives F♯ major again, and not G♭ major. That name is kept in every octave, and through changes to her notes, until she moves to another key on the spiral or starts from a song. Pressing the current key isn't a pick.

## Transposed back

Each part rings the same notes in both of the score's views, going by what its player really reads. Under Transposed back its warnings still name the written notes, and so they begin "As written, too low" or "As written, too high". The parts' announcements of a simpler key are hidden there.

## Accidentals

On every staff, a note prints its accidental if the signature or an earlier note on its line or space in that bar would give it another. So it does if the latest earlier note of the same letter in its bar, in any octave, has a different one. It also gets a reminder if the last note on its line or space was in the bar before, and had a different one. Nothing else is printed.

## A finger in the score

Nobody can tell a swipe from a drag. So in the score a finger drags only the selected note, on any of the five staves. A swipe that starts on another note scrolls the page, and doesn't select, sound, stop or change anything. A tap selects a note and sounds it.

**The rule's limit** is that a swipe which starts on the selected note still drags it, and doesn't scroll. So does a tap on it that slips. One note is always selected, which at first is note 1.

A mouse picks up any note at once, and so does a finger on the second chapter's staff. A pen does too, but on a screen that scrolls for a pen, it can drag only a note that was already selected.

The score's controls have an Undo and a Redo, which share the second chapter's history and are disabled when its buttons are.

## Small windows

The page never scrolls sideways from 320 pixels up with the usual font, or from 360 up with a default font of up to 20 pixels. At those sizes each button shows its whole label, on two lines if need be, and stays inside its figure's margins. A stand may shorten its part's name. In a window under about 625 pixels high, she scrolls further to reach Hear all four parts.

## Whether a part will do

The last chapter knows twelve instruments, and its table gives each one's distance and limits. The other chapters keep to four of them. The reader chooses what she plays and what the part says, and her choices outlast any change to the tune, and Ctrl+Z.

- **The answer** goes by what she'd sound from that part. It's No, with the distance, if that's off and not by whole octaves, and Nearly if it's off by whole octaves. At pitch it's Yes, unless a note is outside her limits.
- **Look for** names every part that she'd sound at pitch, whatever the tune. **This part suits** names every instrument that would get a Yes from it. Both are in the table's order.
- **The staves** show the part in her hand, and her own below it unless the first is at pitch. They follow the score's respelling switch, but not Transposed back, and can't be dragged. Both ring and name the notes that are outside *her* limits, and grow to keep every note in view.
- **Each staff's button** plays it on her instrument, with the piano playing her tune. Changing either choice stops that.

## The rules, and what's proved

These are proved for all twelve instruments, and for any melody and key, short of numbers so large that they overflow. None relies on a check at run time.

The proofs cover what the page works out. **What it then shows and plays is only tested:** the drawing, the names and other words, the sound itself, and that each control and staff uses the right tune, part and player. Where a rule has another gap, it says so.

- **Every correct part sounds the same pitches.** A player with her own part plays the melody's pitches, in the same octave and rhythm, and so does the piano. With anyone else's part she keeps the rhythm, and every note is out by the same distance. Among the essay's four players, that's never zero.
- **Yes means that she'd sound the tune.** The answer is Yes exactly when she'd sound every note at the tune's own pitch and octave, and every written note is within her limits. If the answer gives a distance, that's how far out she'd be. It's in octaves just when it's a whole number of them. Respelling changes none of this.
- **The two lists are complete.** Look for has just the parts that she'd sound at pitch, and This part suits has just the instruments that would get a Yes. If any part gets her a Yes, her own does too. The lists' order is only tested.
- **There and back restores the spelling.** A part that's transposed back has the original key and notes. For a respelled part, going back undoes the respelling too.
- **Notes are spelled by interval.** Every note of a part, and its keynote, moves by the same number of letters and the same number of semitones. Unless the part is respelled, that's the instrument's own interval.
- **A new key or octave keeps the tune.** Every note moves by the same interval. Two names for one key, such as B major and C♭ major, give the same pitches, and a new octave moves them by whole octaves. Moving, raising or lowering a single note is only tested.
- **A semitone step moves every note by a semitone,** in the direction that's asked for. It keeps the rhythm and her changes, and major stays major and minor stays minor. It's refused just when the keynote would go below C3 or above B5.
- **Semitone steps keep her spelling.** The key that she picked keeps her name for it. Any other gets its simpler name, with flats at six each. From the key that she picked, as many steps down as up, in any order, bring back the same tune and spelling. Remembering which key she picked is only tested.
- **A hard key gets a simpler one to announce.** If a part would have seven or more sharps or flats, a key is found that sounds the same and has at most six. No other part is respelled or has anything to announce.
- **Range warnings go by the stated limits.** The notes that are found are just those below an instrument's lowest note or above its highest, each once, in order, and with its place in the tune. The limits themselves are only tested.
- **A printed note reads as it was meant.** A player gets the right note from the signature and the accidentals since the last bar line, whether she applies an accidental only to its own line or space or to every octave in the bar. The signature's signs are in the usual order. That no needless accidental is printed is only tested.
- **Bar lines and ledger lines are given the right places.** Ledger lines go as far as the note, and no further. If a staff has room for its notes, a bar line falls between two of them just where the bar changes. That the page's staves have that room is only tested.
- **Note names are given room.** Crowded names are narrowed until there's a gap between each and the next, but never to less than a fair share of the space on one side. A name that has room keeps its width. Measuring the names, and that the gap is 2 pixels, are only tested.
- **Pitches and keys mean what they do on a piano.** Middle C is MIDI note 60, neighboring letters are a tone apart except at E–F and B–C, and a sharp adds a semitone. Each key's signature gives a major or natural minor scale from its keynote.
- **Only one thing plays at a time.** Before anything is played, the synthesizer is told to stop what it was playing. That it does stop is only tested.

These are the tests of what the page shows and plays:

- **The sound.** test/listen.py taps the built page's buttons and notes in Chromium, and records what reaches the output. From the samples alone it takes down each beat's pitches, to within 10 cents, and whether they're struck or held. It hears the piano and the four players alone, the oboe, the trumpet, the piccolo and the tenor against the piano, a unison, a chord, a wrong part, semitone steps, and a tune that's stopped or replaced, and checks that none clips. It also checks that each control is heard even if it's the first that a finger touches. The recording is made offline, so it says nothing of a real device's delays, or of whether a horn sounds like a horn.
- **The staves.** site/src/helpers/notes_from_layout.tests plays a staff from where Chromium has put its lines, ledger lines, bar lines, signs and heads, at a desktop's width or a phone's, and by both habits of reading an accidental. It knows a shape by its label, so it wouldn't notice a badly drawn sharp or a wrong color.
- **The chapters together.** site/src/every_staff.tests reshapes a tune and reads every staff that shows it. It works out afresh what each should show, play, ring, name in a warning and announce, in both of the score's views. It does that for four chosen tunes, and with `--browser` for generated ones. It also checks the last chapter's answer and lists for all 144 pairs of choices, on one tune.
- **The semitone buttons.** site/src/semitones.tests reads back the keys and the notes after each kind of press, goes there and back from all six keys whose names the buttons wouldn't choose, and checks undo, the limits and that the labels fit a phone.
- **The score stays still.** The staff or the control that the reader is using stays within 2 pixels of where it is in the window, and her own scrolling is never undone. site/src/holding_still.tests moves notes on all five staves. test/hold_still.py uses the built page's notes and controls at a phone's width and a desktop's, with scroll anchoring on and off, and measures them in every frame, even where the window cuts them off. test/keep_her_scrolling.py presses the controls while they're stuck to the window, after coming from their top, their foot or a staff, and checks that the staves stay still too.
- **Swipes and taps.** site/src/swiping.tests swipes from every note of the score but the selected one, taps and drags on each staff, and adds a second finger. The touch screen is emulated, and no real phone or pen has been tried.
- **The names.** site/src/legible_names.tests measures every staff's names in every song, with all the notes raised or lowered, at widths from 360 to 1280 pixels. It sees only the fonts that its browser has.
- **Small windows.** test/fit_the_window.py measures the built page, its buttons and its figures' words at widths from 320 to 1500 pixels, with default fonts of 16, 18 and 20, a touch screen and a mouse. It too sees only its browser's fonts.
- **The last chapter on a phone.** site/src/last_chapter_in_view.tests checks that the highest and the lowest part that a reader can make stay in view in a window 360 pixels wide, and that the choices have room. site/src/essay/buying_guide.tests checks the table's facts and its height.
- **The rest,** against answers that were worked out by hand: the wording, dragging, touch, keys, undo, guessing, that the buttons which step a note or a guess stay still, and which tones each button asks for.

## Decisions where the brief was silent

- Outside the last chapter, the saxophone is an alto in E♭, the clarinet is in B♭, and the horn is in F.
- The written ranges are in the page's table. They go by sound, so a horn can play B♯5. A note that's out of range is still played, though with the most distant pairs of choices it can be too high or too low to hear.
- A part with seven or more sharps or flats is respelled in the simpler key, as a publisher would do. A switch beside the score keeps the strict key on the stands, in the score and in the last chapter. Six sharps or flats are left alone.
- The list below the stands announces each part that's on any of them once, by name and in the score's order.
- A key that's picked on the spiral keeps the keynote in the same octave, from C up to B by sound. So going back to a key always gives the same notes, and C♭ major sounds just like B major.
- A double flat or a triple sharp is squeezed to the width of one sign, so that on a phone it stays clear of the note before it.
- A name that would come within 2 pixels of its neighbor is squeezed too, and keeps its height. Where a short name is beside a long one, the long one gives way.
- The score holds still by scrolling the page, so it may still move in a window that's tall enough to show the page's end too. It holds nothing once the reader has scrolled it out of sight, or has gone on to another chapter's controls.
- On a narrow screen a longer key signature makes the score's staves a little smaller. So when Ctrl+Z undoes a new key, it's the middle line that's held. The outer ones move by under 2 pixels on a phone, and by up to 2.3 in a window 640 wide.
- The last chapter waits for a dragged note to be let go, as the guess and the stands do.
- Changing a choice there stops only that figure's sound. A staff has the color of the instrument that it was written for.
- The table heads each row with the name that's printed on the part, so it no longer has a Look for column. On a phone a row is a name and a line of facts, under headings that stick to the top of the window.
- The piccolo, and all the clarinets and saxophones, share their family's sound, picture and color.
- A reload starts afresh, with the essay's tune, and so does Back to a page that the browser hasn't kept.
- The reader changes pitches and not rhythms, from an octave below the keynote to two above it.
- A touch in the score is a tap if it's lifted within 15 pixels of where it landed, and the page hasn't begun to scroll. A second finger's tap ends the first one's drag.
- On a phone, a browser allows no sound until a finger has been lifted. So the first note that she touches sounds when she lets go.

## Stet's parts

The page uses the starter's look, icons, widgets/tabs, widgets/shortcuts, extra/undo and extra/data_table, without its cards, which would make twelve rows too long. The two choices are plain selects, since twelve names need no search and no markup. It leaves out extra/sortable, which puts a list in order when an item is dropped. The melody card changes as it's carried and reorders nothing, and two stands can hold copies of one part.
