// A picture of what's heard. Players who sound the same pitch share one striped bar.
import ../music/melody { Melody }
import ../music/pitch { Pitch }
import ../sound/tones { Stand, Tone }
import ./colors { color_of }

const row_height = 10
const fewest_rows = 18
const label_width = 34

// The MIDI numbers of the top and bottom rows.
data Rows { highest: Int, lowest: Int }

fn rows_for(all: [Tone]) -> Rows {
  heights = all.map(tone => tone.height)
  (lowest, highest) = (heights.min() else 60, heights.max() else 60)
  spare = max(2, fewest_rows - (highest - lowest + 1))
  Rows { highest: highest + spare / 2, lowest: lowest - (spare - spare / 2) }
}

fn Rows.top_of(self, height: Int) -> Int { (@highest - height) * row_height }

fn is_black_key(height: Int) -> Bool { height.floor_mod(12) is 1 | 3 | 6 | 8 | 10 }

// `wanted` is outlined behind the players' bars, and `sounding` is a position in it.
pub view PianoRoll(wanted: Melody, stands: List<Stand>, sounding: Int?, width: Int, label: Str) {
  live targets = Stand { voice: :piano, page: wanted }.tones()
  live played = stands.flat_map(stand => stand.tones())
  live rows = rows_for(@targets + @played)
  live beat_width = (width - label_width) / @targets.sum(tone => tone.beats)
  live height = @rows.top_of(@rows.lowest - 1)

  fn left_of(tone: Tone) -> Int { label_width + tone.start * @beat_width + 2 }
  fn width_of(tone: Tone) -> Int { tone.beats * @beat_width - 4 }

  <svg class="roll" viewBox="0 0 {width} {@height}" role="img" aria-label={label}>
    for row in @rows.lowest..=@rows.highest {
      <rect
        class="row-of-keys"
        class.black={is_black_key(row)}
        x={label_width}
        y={@rows.top_of(row)}
        width={width - label_width}
        height={row_height}
      />
    }
    for octave in 0..=8 {
      for landmark in [Pitch(:c, octave), Pitch(:g, octave)] key landmark.step {
        if @rows.lowest <= landmark.height() <= @rows.highest {
          <text x={label_width - 6} y={@rows.top_of(landmark.height()) + 9}>
            {landmark.full_name()}
          </text>
        }
      }
    }
    for i, tone in @targets key i {
      if sounding == i {
        <rect class="now" x={left_of(tone) - 2} width={width_of(tone) + 4} height={@height}/>
      }
      <rect
        class="target"
        x={left_of(tone)}
        y={@rows.top_of(tone.height)}
        width={width_of(tone)}
        height={row_height}
      />
    }
    for i, tone in @played key i {
      :wind(player) = tone.voice else continue
      sharing = @played.filter(other => other.start == tone.start and other.height == tone.height)
      thickness = F64(row_height) / F64(sharing.size)
      y = F64(@rows.top_of(tone.height)) + thickness * F64(sharing.find(tone) else 0)
      <rect
        class="tone {color_of(player)}"
        x={left_of(tone)}
        width={width_of(tone)}
        height={thickness}
        style.transform="translateY({y}px)"
      />
    }
  </svg>
}
