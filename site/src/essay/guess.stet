// The third chapter, in which the reader slides her tune to where each player must read it.
import icons { Icon }
import widgets/tabs
import ../engraving/glyphs { Head }
import ../engraving/layout { Frame }
import ../engraving/staff { Staff }
import ../music/instrument { Instrument, quartet }
import ../music/interval
import ../music/part { Part }
import ../sound/playback
import ../sound/tones { Stand }
import ./chapter { Chapter }
import ./colors { color_of }
import ./draft
import ./portraits { Portrait }
import ./remarks { Remarks }
import ./screen
import ./wording

// A semitone is only about three pixels on the staff, which is too little for a hand to aim at.
const pixels_a_semitone = 7.0

// The tune slides up to an octave either way.
pub type Slide = Int where -12 <= it <= 12

// A guess is a distance, so it stays as right or wrong as it was when the tune changes.
data Guess { semitones: Slide = 0, is_checked: Bool = false }

// `y` is where the pointer went down.
data Grip { pointer: Int, y: F64, before: Guess }

var player = Instrument.clarinet
var guesses = quartet.map(_ => Guess {})
var grip: Grip? = none

live guess = @guesses[@player.seat()]
live guessed = part_at(@guess.semitones)

// How far the first note that comes out is from the first note of the tune.
live miss =
  @player.plays(@guessed.page).notes[0].pitch.height() - draft.settled.notes[0].pitch.height()

live next_unsolved = quartet.first_where(other => not is_solved(other))

// This has room for every guess, so that the staff stays still while the notes slide.
live frame = layout.frame_for(
  [part_at(-12).page, part_at(12).page],
  if screen.is_narrow { 520 } else { 680 },
  6,
)

fn part_at(semitones: Slide) -> Part {
  part.transpose(draft.settled, interval.usual(semitones), :simpler)
}

fn is_solved(who: Instrument) -> Bool {
  theirs = @guesses[who.seat()]
  theirs.is_checked and theirs.semitones == who.written_up
}

fn turn_to(next: Instrument) {
  playback.stop()
  @grip = none
  @player = next
}

fn slide_to(wanted: Int) {
  semitones = wanted.clamp(-12, 12)
  if semitones == @guess.semitones { return }
  @guesses[@player.seat()] = Guess { semitones }
  playback.stop()
}

fn check() {
  @guesses[@player.seat()].is_checked = true
  playback.play(:guess, [
    Stand { voice: :piano, page: draft.settled },
    Stand { voice: :wind(@player), page: @guessed.page },
  ])
}

fn show_answer() {
  slide_to(@player.written_up)
  check()
}

fn follow(event: PointerEvent) {
  if @grip is some(grip) and grip.pointer == event.id {
    slide_to(
      grip.before.semitones
        + ((grip.y - event.client_y) / pixels_a_semitone).round().to_int_clamped(-24, 24)
    )
  }
}

fn put_back() {
  if @grip.take() is some(canceled) { @guesses[@player.seat()] = canceled.before }
}

fn press_key(event: KeyEvent) {
  match event.key {
    "ArrowUp" | "ArrowRight" => slide_to(@guess.semitones + 1)
    "ArrowDown" | "ArrowLeft" => slide_to(@guess.semitones - 1)
    "Enter" => check()
    "Escape" => put_back()
    else => return
  }

  event.prevent_default()
}

fn distance(semitones: Int) -> Text {
  if semitones == 0 { return "Not moved" }
  "{if semitones > 0 { "Up" } else { "Down" }} {semitones.abs().with_noun("semitone", "semitones")}"
}

pub view Guessing() {
  <Chapter number={3} title="Guess what each player must read">
    <p>
      "Now you’re the publisher. Drag your whole tune up or down the staff, until you think that this player "
      "will sound it at concert pitch. It leaves a pale copy where it began. Then check your guess by ear, "
      "with a piano playing the real thing."
    </p>
    <figure id="guess" class="sheet {color_of(@player)}">
      <tabs.Tabs
        id="guesses"
        class="players"
        aria-label="Players"
        items={quartet}
        selected={@player}
        on.select={turn_to(value)}
      >
        view label(who) {
          <span class="player {color_of(who)}">
            <Portrait of={who}/>
            <span>
              {who.family.title} if is_solved(who) {
                <span class="tick" role="img" aria-label="solved">" ✓"</span>
              }
            </span>
          </span>
        }
      </tabs.Tabs>
      <tabs.Panel id="guesses">
        <Controls/>
        <SlidingStaff/>
        <Remarks
          announcement={wording.announcement(@guessed)}
          warnings={wording.range_warnings(@player, @guessed.page)}
        />
      </tabs.Panel>
      <figcaption>
        <p role="status"><Verdict/></p>
        if is_solved(@player) and @next_unsolved is some(next) {
          <button type="button" on.click={turn_to(next)}>
            "Try the {next.short_name}"<Icon name={icons.arrow_right}/>
          </button>
        }
      </figcaption>
    </figure>
  </Chapter>
}

view Controls() {
  <div class="toolbar">
    <div class="row">
      <button
        type="button"
        class="icon"
        aria-label="Slide down a semitone"
        disabled={@guess.semitones == -12}
        on.click={slide_to(@guess.semitones - 1)}
      >
        <Icon name={icons.arrow_down}/>
      </button>
      <button
        type="button"
        class="icon"
        aria-label="Slide up a semitone"
        disabled={@guess.semitones == 12}
        on.click={slide_to(@guess.semitones + 1)}
      >
        <Icon name={icons.arrow_up}/>
      </button>
      <span class="distance">
        <b>{distance(@guess.semitones)}</b>", in {@guessed.page.key.name()}"
      </span>
    </div>
    <div class="row">
      <button type="button" class="ghost" on.click={show_answer()}>"Show me"</button>
      <button type="button" class="primary" on.click={check()}>
        <Icon name={icons.ear}/>"Check by ear"
      </button>
    </div>
  </div>
}

view SlidingStaff() {
  <div
    class="sliding"
    role="slider"
    tabindex="0"
    aria-label="Your guess"
    aria-orientation="vertical"
    aria-valuemin="-12"
    aria-valuemax="12"
    aria-valuenow={@guess.semitones}
    aria-valuetext="{distance(@guess.semitones)}, in {@guessed.page.key.name()}"
    on.pointerdown={
      if event.button == 0 {
        @grip = Grip { pointer: event.id, y: event.client_y, before: @guess }
      }
    }
    on.pointermove={follow(event)}
    on.pointerup={if @grip?.pointer == event.id { @grip = none }}
    on.pointercancel={put_back()}
    on.keydown={press_key(event)}
  >
    <Staff
      melody={@guessed.page}
      frame={@frame}
      label={@player.part_name}
      strays={@player.strays(@guessed.page)}
      sounding={playback.position_in([:guess])}
    >
      <Targets frame={@frame}/>
    </Staff>
  </div>
}

// The pale heads that show where the tune is at concert pitch.
view Targets(frame: Frame) {
  <g class="targets">
    for i, x in layout.columns(draft.settled, frame).notes key i {
      note = draft.settled.notes[i]
      <g transform="translate({x} {layout.y_of(note.pitch.step)})"><Head beats={note.beats}/></g>
    }
  </g>
}

view Verdict() {
  live heard = @player.plays(@guessed.page).notes[0].pitch.full_name()
  live read = @guessed.page.notes[0].pitch.full_name()
  live wanted = draft.settled.notes[0].pitch.full_name()

  if not @guess.is_checked {
    "Your tune starts on {@wanted}. What must the {@player.short_name} read to sound that?"
  } else if @miss != 0 {
    <b class="wrong">"That’s {wording.miss(@miss)}."</b>
    " The {@player.short_name} reads {@read} and sounds {@heard}, but your tune starts on {@wanted}."
  } else {
    <b class="right">"That’s the part."</b>
    if @player.written_up == 0 {
      " It was a trick question: the flute sounds just what it reads."
    } else {
      " The {@player.short_name} sounds {interval.usual_name(@player.written_up)} low, so it reads that much higher."
    }
    if @next_unsolved is none { " You’ve written all four." }
  }
}
