// Measures the names below every staff on the page, as the browser has drawn them.
import test_tabs { BoundingBox, BrowserTab, css }

fn middle(box: BoundingBox) -> F64 { box.x + box.width / 2.0 }

// Each name stands under its own note, and at least 2 pixels clear of the next one.
pub fn expect_legible(tab: BrowserTab) {
  names = tab.bounding_boxes(css(".staff .name"))
  notes = tab.bounding_boxes(css(".staff .halo"))
  for i, name in names {
    expect (middle(name) - middle(notes[i])).abs() < notes[i].width / 4.0

    // A name that's further left than the last is the first of another staff.
    if i > 0 and middle(notes[i - 1]) < middle(notes[i]) {
      expect name.x - (names[i - 1].x + names[i - 1].width) >= 2.0
    }
  }
}
