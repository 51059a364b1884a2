// The circle of fifths, for choosing a key. It's drawn as a spiral, so that two names for one sound
// lie on the same spoke.
import math { tau }
import ../music/instrument { quartet }
import ../music/key { Key }
import ../music/tune { Signature }
import ./colors { color_of }
import ./draft

const flattest = -7

// A saxophone's part for a tune with seven sharps has ten.
const sharpest = 10

// A key's place, in hundredths of the figure's width and height.
fn place_of(fifths: F64) -> (F64, F64) {
  radius = 35.0 + 1.08 * fifths
  angle = fifths * tau / 12.0
  (53.0 + radius * angle.sin(), 46.0 - radius * angle.cos())
}

fn spiral() -> Text {
  points =
    List.filled_by(4 * (sharpest - flattest) + 1, i => place_of(F64(flattest) + F64(i) / 4.0))
  points.map(((x, y)) => "{x.to_fixed(2)},{y.to_fixed(2)}").join(" ")
}

pub view KeySpiral() {
  live current = draft.concert.key

  <div class="spiral" role="group" aria-label="Concert key">
    <svg viewBox="0 0 100 100" aria-hidden="true"><polyline points={spiral()}/></svg>
    <p class="hub"><b>{@current.name()}</b>{@current.signature_name()}</p>
    for fifths in flattest..=sharpest { <Stop at={Key { ..@current, fifths }}/> }
    for player in quartet {
      (x, y) = place_of(F64(draft.part_for(player).page.key.fifths))
      <span class="ring {color_of(player)}" style.left="{x}%" style.top="{y}%"></span>
    }
  </div>
}

// A part can land in a key of more than seven sharps, but a tune can't be put in one.
view Stop(at: Key) {
  live place = place_of(F64(at.fifths))

  if Signature.of(at.fifths) is some(signature) {
    <button
      type="button"
      class="plain stop"
      style.left="{@place.0}%"
      style.top="{@place.1}%"
      aria-label={at.name()}
      aria-pressed={draft.current.signature == signature}
      on.click={draft.set_key(signature)}
    >
      {at.keynote(4).name()}
    </button>
  } else {
    <span class="stop beyond" style.left="{@place.0}%" style.top="{@place.1}%" aria-hidden="true">
      {at.keynote(4).name()}
    </span>
  }
}
