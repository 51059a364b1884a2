// A melody drawn on a staff, with each note's name below it.
import browser
import ../music/instrument { Stray }
import ../music/key { Key }
import ../music/melody { Melody, Note }
import ./accidentals
import ./glyphs { Accidental, Clef, Head }
import ./layout { Frame, staff_height, y_of }
import ./lettering

// `sounding` is the position of the note that's being played. `children` are drawn behind the
// notes. `tilt` is how many degrees the caller has turned the staff by.
pub view Staff(
  melody: Melody,
  frame: Frame,
  label: Str,
  strays: [Stray] = [],
  sounding: Int? = none,
  tilt: F64 = 0.0,
  has_time_signature: Bool = true,
  children: view() = view() {},
) {
  live columns = layout.columns(melody, frame)

  var drawing: SVGSVGElement? = none
  var pixels_wide = 0.0
  var squeezed = List<F64?>()

  fn follow_size(element: SVGSVGElement) {
    @drawing = element
    ResizeObserver(entries => @pixels_wide = entries[0].content_rect.width).observe(element)
  }

  // A name's width depends on the reader's fonts, so each is drawn whole and then measured. That's
  // over before the browser shows anything.
  task fit_names {
    run while @pixels_wide > 0.0
    restart on melody, frame, tilt, @pixels_wide

    @squeezed = []
    await next_draw()
    staff = @drawing else return
    @squeezed = lettering.squeezed_lengths(
      staff.query_selector_all("text.name"),
      @columns.notes,
      F64(frame.width) / @pixels_wide,
      tilt,
    )
  }

  <svg
    class="staff"
    viewBox="0 {frame.top} {frame.width} {frame.height()}"
    role="img"
    aria-label="{label}, in {melody.key.name()}: {melody.note_names()}"
    on.mount={follow_size(element)}
  >
    <Lines width={frame.width} bar_lines={@columns.bar_lines}/>
    <Clef/>
    <Signature of={melody.key}/>
    if has_time_signature {
      <g class="meter" transform="translate({frame.time_signature_x()} 0)">
        <text y="19">"{melody.beats_per_bar}"</text>
        <text y="39">"4"</text>
      </g>
    }
    children()
    <g class="notes">
      for i, note in melody.notes key i {
        <g
          class="note"
          class.stray={strays.any(stray => stray.position == i)}
          class.sounding={sounding == i}
          transform="translate({@columns.notes[i]} 0)"
        >
          <NoteShape note={note} sign={accidentals.printed(melody, i)}/>
          <text
            class="name"
            y={frame.bottom - 4}
            textLength={@squeezed.get(i) else none}
            lengthAdjust="spacingAndGlyphs"
          >
            {note.pitch.name()}
          </text>
        </g>
      }
    </g>
  </svg>
}

pub view EmptyStaff(frame: Frame) {
  <svg class="staff" viewBox="0 {frame.top} {frame.width} {frame.height()}" aria-hidden="true">
    <Lines width={frame.width} bar_lines={[]}/>
    <Clef/>
  </svg>
}

view Lines(width: Int, bar_lines: [Int]) {
  <g class="lines">
    for y in 0..=staff_height by 10 { <line x2={width} y1={y} y2={y}/> }
    for x in bar_lines { <line class="bar" x1={x} x2={x} y2={staff_height}/> }
    <line class="bar" x1={width} x2={width} y2={staff_height}/>
  </g>
}

view Signature(of: Key) {
  <g class="signature">
    for i, sign in accidentals.signature(of) key i {
      <Accidental
        accidental={sign.accidental}
        x={layout.signature_x + i * layout.sign_width}
        y={y_of(sign.step)}
      />
    }
  </g>
}

view NoteShape(note: Note, sign: Int?) {
  live y = y_of(note.pitch.step)
  live stem = layout.stem_length(note.pitch.step)

  for ledger in layout.ledger_lines(note.pitch.step) {
    <line class="ledger" x1="-9.5" x2="9.5" y1={ledger} y2={ledger}/>
  }

  // A style places the note, so that it glides when its pitch changes.
  <g class="glide" style.transform="translateY({@y}px)">
    <circle class="halo" r="12"/>
    if sign is some(accidental) { <Accidental accidental={accidental} x={-14} y={0}/> }
    <Head beats={note.beats}/>
    if @stem < 0 {
      <path class="stem" d="M5.5 -1V{@stem}"/>
    } else {
      <path class="stem" d="M-5.5 1V{@stem}"/>
    }
    // A dot always goes in a space.
    if note.beats == 3 {
      <circle class="dot" cx="12" cy={if @y % 10 == 0 { -5 } else { 0 }} r="1.9"/>
    }
  </g>
}
