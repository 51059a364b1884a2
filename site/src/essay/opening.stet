// The first figure: one melody on a card, which the reader drags across the four players' staves.
import icons { Icon }
import ../engraving/layout { Frame }
import ../engraving/staff { EmptyStaff, Staff }
import ../music/instrument { Instrument, quartet }
import ../music/melody { Melody }
import ../music/part
import ../music/songbook { Song }
import ../sound/playback { PlayButton }
import ../sound/tones { Stand }
import ./colors { color_of }
import ./portraits { Portrait }
import ./screen

const concert = Song.twinkle.tune().melody()
const last_row = quartet.size - 1

// `row` is where the card was picked up, and `y` is where the pointer was then.
data Grip { pointer: Int, row: F64, y: F64 }

// The card's place, counted in staves from the top. It's between two of them only during a drag.
var row = 0.0
var grip: Grip? = none

// The card leaves a copy on each staff that it has been over.
var visited = Set.of([Instrument.flute])

live player = quartet[@row.round().to_int_clamped(0, last_row)]

// This fits the flute's lowest note and the saxophone's highest, so that the rows are equally tall.
live frame = Frame {
  width: if screen.is_narrow { 340 } else { 430 },
  signature_room: 3,
  top: -22,
  bottom: 82,
}

fn page_for(reader: Instrument) -> Melody { part.written_for(reader, concert, :simpler).page }

fn stand_for(reader: Instrument) -> Stand { Stand { voice: :wind(reader), page: page_for(reader) } }

fn slide_to(place: F64) {
  @row = place.clamp(0.0, F64(last_row))
  @visited.add(@player)
}

fn land_on(index: Int) {
  @grip = none
  slide_to(F64(index))
  playback.play(:opening, [stand_for(@player)])
}

fn pick_up(event: PointerEvent) {
  if event.button != 0 { return }
  playback.stop()
  @grip = Grip { pointer: event.id, row: @row.round(), y: event.client_y }
}

// The card is exactly one row tall.
fn follow(event: PointerEvent) {
  if @grip is some(grip) and grip.pointer == event.id {
    slide_to(grip.row + (event.client_y - grip.y) / event.height)
  }
}

fn put_down(event: PointerEvent) {
  if @grip?.pointer == event.id { land_on(@player.seat()) }
}

fn put_back(event: PointerEvent) {
  if @grip is some(grip) and grip.pointer == event.id {
    @row = grip.row
    @grip = none
  }
}

fn press_key(event: KeyEvent) {
  match event.key {
    "ArrowDown" | "ArrowRight" => land_on(@player.seat() + 1)
    "ArrowUp" | "ArrowLeft" => land_on(@player.seat() - 1)
    "Enter" | " " => land_on(@player.seat())
    else => return
  }

  event.prevent_default()
}

pub view Opening() {
  <figure id="opening" class="sheet">
    <div class="staves">
      for reader in quartet { <Row reader={reader}/> }
      <Card/>
    </div>
    <Heard/>
    <figcaption>
      <p role="status">
        "The {@player.short_name} reads it in " <b>{page_for(@player).key.name()}</b> ". You hear "
        <b>{@player.plays(page_for(@player)).key.name()}</b> "."
      </p>
      <PlayButton
        cue={:opening_quartet}
        stands={quartet.map(stand_for)}
        label="Hear all four at once"
        class="primary"
        on.click={@visited = Set.of(quartet)}
      />
    </figcaption>
  </figure>
}

view Row(reader: Instrument) {
  <button
    type="button"
    class="plain line {color_of(reader)}"
    aria-label="Move the melody to the {reader.short_name}"
    on.click={land_on(reader.seat())}
  >
    <span class="player"><Portrait of={reader}/>{reader.family.title}</span>
    <span class="music" class.blank={not @visited.has(reader)}>
      if @visited.has(reader) {
        <Staff
          melody={page_for(reader)}
          frame={@frame}
          label={reader.part_name}
          sounding={playback.position_in([:opening_quartet])}
        />
      } else {
        <EmptyStaff frame={@frame}/>
      }
    </span>
  </button>
}

live sounding = playback.position_in([:opening, :opening_quartet])

view Card() {
  <div
    class="melody-card {color_of(@player)}"
    class.held={@grip is not none}
    style.top="{@row * 25.0}%"
    role="slider"
    tabindex="0"
    aria-label="The melody"
    aria-orientation="vertical"
    aria-valuemin="0"
    aria-valuemax={last_row}
    aria-valuenow={@player.seat()}
    aria-valuetext="{@player.part_name}: {page_for(@player).note_names()}"
    on.pointerdown={pick_up(event)}
    on.pointermove={follow(event)}
    on.pointerup={put_down(event)}
    on.pointercancel={put_back(event)}
    on.keydown={press_key(event)}
  >
    <Staff
      melody={page_for(@player)}
      frame={@frame}
      label={@player.part_name}
      sounding={@sounding}
    />
    <span class="tag" class.beckoning={@visited.size == 1}>
      <Icon name={icons.move_vertical}/>"Drag me"
    </span>
  </div>
}

// The names of the notes that come out, each below the note that was read.
view Heard() {
  live heard = @player.plays(page_for(@player))

  <div class="line heard">
    <span class="player">"You hear"</span>
    <div class="music">
      <svg viewBox="0 0 {@frame.width} 30" role="img" aria-label={@heard.note_names()}>
        for i, x in layout.columns(@heard, @frame).notes key i {
          <g class.lit={@sounding == i} transform="translate({x} 15)">
            <circle r="13"/>
            <text y="5">{@heard.notes[i].pitch.name()}</text>
          </g>
        }
      </svg>
    </div>
  </div>
}
