// Says which signs a staff prints, and on which lines and spaces, from the heights in its markup.
// It needs no layout. For the notes that a player would make of them, see notes_from_layout.tests.
import test_tabs { BrowserTab, css }

fn attribute_of(tab: BrowserTab, selector: Str, name: Str) -> Text {
  tab.attribute(css(selector), name) else panic("{selector} has no {name}")
}

// The last number in a transform, such as "translate(44 15)" or "transform: translateY(15px)".
fn height_in(transform: Str) -> Int {
  (_, inside) = transform.cut('(')
  (numbers, _) = (inside else "").cut(')')
  (numbers.words().list().last() else "").replace("px", "").to_int()
    else panic("can't read {transform}")
}

// The top line is F5, and each line or space is 5 units below the last.
fn place_at(y: Int) -> Text {
  above_c0 = 38 - y / 5
  "{Char("CDEFGAB"[above_c0 % 7])}{above_c0 / 7}"
}

fn signs_in(tab: BrowserTab, selector: Str) -> Text {
  var signs = ""
  for (glyph, sign) in [("sharp", "#"), ("double_sharp", "x"), ("flat", "b"), ("natural", "n")] {
    signs.add(sign.repeat(tab.count(css("{selector} [data-glyph={glyph}]"))))
  }

  signs
}

// Such as "#F5 #C5 | D4 nF4": the signature, and then each note with any sign that's before it.
pub fn read_staff(tab: BrowserTab, within: Str) -> Text {
  var words = List<Text>()
  for i in 1..=tab.count(css("{within} .signature .accidental")) {
    sign = "{within} .signature .accidental:nth-child({i})"
    words.push(signs_in(tab, sign) + place_at(height_in(attribute_of(tab, sign, "transform"))))
  }

  words.push("|")
  for i in 1..=tab.count(css("{within} .note")) {
    note = "{within} .notes .note:nth-child({i})"
    words.push(
      signs_in(tab, note) + place_at(height_in(attribute_of(tab, "{note} .glide", "style")))
    )
  }

  words.join(" ")
}
