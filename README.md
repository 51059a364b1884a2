# Why the Parts Differ

An essay from a sheet music shop, on why a flute, a clarinet, a horn and a saxophone read different notes to make the same sound. It's one web page with no server, written in Stet. Stet's pages are experimental, and this one has been tried only in Chromium.

Turn the sound on, and read down the page:

- Drag a melody across the four players' staves, and see on a keyboard where each one's C comes out.
- Reshape a tune by dragging its notes, or with the arrow keys. Escape cancels a drag, and Ctrl+Z undoes a change.
- Slide that tune to where you think each player must read it, and check by ear.
- Hand someone the wrong part, and hear the clash.
- Change the key or the octave, and see the signatures, the accidentals and the range warnings follow.

To work on it, with Node 22.15 or later and Chromium:

    stet run --watch    # serves it at http://127.0.0.1:8080
    stet test           # runs the tests
    stet prove          # proves the claims
    stet release        # writes the site to site/dist

| In site/src | What it has |
|-|-|
| music/ | The rules: pitches, keys, instruments, parts and the reader's tune |
| engraving/ | Which accidentals are printed, where things go on a staff, and the drawing of it |
| sound/ | The tones that a page of music makes, the synthesizer, and what's playing now |
| essay/ | A file for each chapter, and what they share |

## The rules, and what's proved

These are proved for any melody and key, short of numbers so large that they overflow.

- **Every correct part sounds the same pitches.** Each of the four players, reading her own part, sounds the melody's pitches in the same octave and rhythm, and those are the tones that are made for the synthesizer. With anyone else's part, every note is wrong by one fixed distance.
- **There and back restores the spelling.** A part transposed back is the original, in its key and in every note, even if it was respelled on the way.
- **Notes are spelled by interval.** Every note of a part moves by the same number of letters and of semitones, and so does every note of the tune when its key or octave changes.
- **A simpler key is announced.** A part carries both keys' names exactly when its key, spelled by interval, has seven or more sharps or flats. It's never respelled without them.
- **Range warnings go by the stated limits.** The notes that are found are just those below an instrument's lowest note or above its highest, each with its place in the tune.
- **A printed note reads as it was meant.** A player who goes by the key, and by the accidentals that were printed earlier in the bar, gets the right note.

The rest is only tested, against answers that were worked out by hand:

- What those proofs stand on: the pitch that a letter and an accidental make, each key's signature, and the limits themselves.
- The words of the announcements and warnings, and that the page shows them.
- Everything that's drawn. Page tests read the staves back from the heights of their notes and signs.
- Dragging, touch, keys, undo, guessing, and which tones each button sends to the speaker.

The tests run the real synthesizer, but only to see that it raises no error. They don't listen to it.

## Decisions where the brief was silent

- The saxophone is an alto in E♭, the clarinet is in B♭, and the horn is in F.
- The written ranges are C4 to C7 for the flute, E3 to G6 for the clarinet, F♯3 to C6 for the horn, and B♭3 to F6 for the saxophone. They go by sound, so a horn can play B♯5. A note that's out of range is still played.
- A part with seven or more sharps or flats is respelled in the simpler key, as a publisher would do. A switch beside the score keeps the strict key on the stands and in the score. Six sharps or flats are left alone.
- A new key keeps the keynote in the same octave, from C up to B. So going back to a key always gives the same notes.
- The reader changes pitches and not rhythms, from an octave below the keynote to two above it. Her tune isn't kept after a reload.

## Stet's parts

The page uses the starter's look, icons, widgets/tabs, widgets/shortcuts, extra/undo and extra/data_table. It leaves out extra/sortable, which puts a list in order when an item is dropped. The melody card changes as it's carried and reorders nothing, and two stands can hold copies of one part.
