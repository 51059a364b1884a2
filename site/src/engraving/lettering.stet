// Measures the note names as the browser has drawn them, to find those that have to be squeezed.
import browser
import math { tau }
import ./names { Gaps, Name }

// In pixels. A browser rounds the edges of its letters, so a squeezed name gets a little extra.
const least_gap = 2.0
const wanted_gap = 2.5

// The length to squeeze each name to, or none if it has room. `texts` are drawn whole, each at its
// column. `pixel` is a pixel's size in the staff's units, and `tilt` is in degrees.
pub fn squeezed_lengths(
  texts: [SVGTextElement],
  columns: [Int],
  pixel: F64,
  tilt: F64,
) -> List<F64?> {
  whole = List.filled_by(texts.size, i => {
    box = texts[i].get_b_box()

    // A tilted name's corners reach further to each side.
    lean = box.height * (tilt.abs() * tau / 360.0).tan()
    Name {
      x: thousandths(F64(columns[i]) + box.x + box.width / 2.0),
      width: thousandths(box.width + lean),
    }
  })

  gaps = Gaps { least: thousandths(least_gap * pixel), wanted: thousandths(wanted_gap * pixel) }
  fitted = names.fitted_widths(whole, gaps)
  List.filled_by(texts.size, i => {
    lost = whole[i].width - fitted[i]
    if lost == 0 { none } else { texts[i].get_computed_text_length() - F64(lost) / 1000.0 }
  })
}

fn thousandths(units: F64) -> Int {
  (1000.0 * units).round().to_int() else panic("a length is finite")
}
