// The signs of music, drawn by hand since a reader may have no font for them. Each is drawn around
// the line or space that it applies to.
import ../music/melody { Beats }

// The clef is a thin line, with a swelling laid over each of its curves. It winds round y = 30.
const clef_line =
  "M12.6 36 C7.6 33.4 8.6 23.4 16 23.2 C26.4 23 28 40.6 14.6 40.6 C2.4 40.6 -2.4 27 7 16.6"
    + " C12.6 10.4 20.4 6.2 20.2 -4 C20.1 -9 18.6 -13.4 17.2 -13.6 C14.6 -13.8 10.8 -7.6 11.9 0.6"
    + " L19.2 46 C20.4 54.4 13.6 57.6 9 54.4"

const clef_swellings =
  "M20.6 -4 C20.4 7 14.6 11.6 9.4 17.4 C3.4 24 2.6 31.6 7.6 38 C-0.6 32.4 -1.6 22.4 5.6 14.4"
    + " C11.2 8.2 19.2 5.6 19.6 -4 Z"
    + " M10.4 33.8 C6 28.6 9.6 21.2 16.4 21.2 C26.6 21.2 29 35.6 20.6 39.4 C25.6 34.6 23.4 25.4 16 25.4"
    + " C11.2 25.4 8.8 29.6 10.4 33.8 Z"
    + " M11.6 -2 C11 -9 14.6 -14.6 17.4 -14.4 C19.4 -13 20.8 -8 20.7 -4 C20 -7.6 18.8 -9.6 17.2 -9.6"
    + " C14.6 -9.4 12.4 -6 11.6 -2 Z"

pub view Clef() {
  <g transform="translate(7 0)">
    <path
      d={clef_line}
      fill="none"
      stroke="currentColor"
      stroke-width="1.3"
      stroke-linecap="round"
    />
    <path d={clef_swellings}/>
    <circle cx="10.2" cy="51" r="3.7"/>
  </g>
}

pub table Glyph | width: Int | outline: Str {
  sharp         | 10         | "M-2.4 -12.4h1.1v26h-1.1Z M1.3 -13.6h1.1v26h-1.1Z M-4.4 -4.4l8.8 -2.8v3l-8.8 2.8Z M-4.4 4.2l8.8 -2.8v3l-8.8 2.8Z"
  flat          | 8          | "M-3.6 -17.4h1.2V-3.4C1.6 -7.4 6.4 -4.4 3.4 0.2C2 2.4 -1 4.6 -3.6 6.6Z M-2.4 -1.6V4.2C2.6 0 2 -5.8 -2.4 -1.6Z"
  natural       | 9          | "M-3.1 -13h1.1V6h-1.1Z M2 -6h1.1V13H2Z M-3.1 -4.6l6.2 -1.6v2.9l-6.2 1.6Z M-3.1 3.3l6.2 -1.6v2.9l-6.2 1.6Z"
  double_sharp  | 11         | "M-4.4 -4.4h3.1l0.2 2.3L0 -1l1.1 -1.1l0.2 -2.3h3.1v3.1l-2.3 0.2L1 0l1.1 1.1l2.3 0.2v3.1h-3.1l-0.2 -2.3L0 1l-1.1 1.1l-0.2 2.3h-3.1v-3.1l2.3 -0.2L-1 0l-1.1 -1.1l-2.3 -0.2Z"
}

// The glyphs that make up an accidental, from right to left.
fn glyphs_for(accidental: Int) -> List<Glyph> {
  if accidental == 0 { return [:natural] }
  if accidental < 0 { return List.filled(-accidental, Glyph.flat) }
  List.filled(accidental / 2, Glyph.double_sharp) + List.filled(accidental % 2, Glyph.sharp)
}

// A narrow staff has room for just one glyph between two notes, so a pair is squeezed to fit that.
const widest_accidental = Glyph.double_sharp.width

// `x` is its middle.
pub view Accidental(accidental: Int, x: Int, y: Int) {
  live glyphs = glyphs_for(accidental)
  live width = @glyphs.sum(it => it.width)
  live squeeze = F64(min(@width, widest_accidental)) / F64(@width)

  <g class="accidental" transform="translate({x} {y})">
    for i, glyph in @glyphs key i {
      middle = F64(@width - glyph.width) / 2.0 - F64(@glyphs[..i].sum(it => it.width))
      <path
        data-glyph={glyph.name}
        d={glyph.outline}
        transform="scale({@squeeze} 1) translate({middle} 0)"
      />
    }
  </g>
}

const head = "M-5.8 2.4A6.3 4.4 -22 1 1 5.8 -2.4A6.3 4.4 -22 1 1 -5.8 2.4Z"
const hole = " M-4.6 2.7A5.3 2 -30 1 0 4.6 -2.7A5.3 2 -30 1 0 -4.6 2.7Z"

pub view Head(beats: Beats) {
  <path class.hollow={beats > 1} d={if beats == 1 { head } else { head + hole }}/>
}

expect glyphs_for(-2) == [:flat, :flat] and glyphs_for(3) == [:double_sharp, :sharp]
