import test_tabs { css, open_tab }

with test_tabs

test "the guide states each instrument's distance and range" {
  tab = open_tab("/")
  expect tab.texts(css("#buying-guide td")).chunks(5).map(row => row.join(" | ")) == [
    "Piccolo | an octave higher | C | D4 to C7 | D5 to C8",
    "Flute | as written | C | C4 to C7 | C4 to C7",
    "Oboe | as written | C | B♭3 to F6 | B♭3 to F6",
    "Clarinet in E♭ | a minor third higher | E♭ | E3 to G6 | G3 to B♭6",
    "Clarinet in B♭ | a major second lower | B♭ | E3 to G6 | D3 to F6",
    "Clarinet in A | a minor third lower | A | E3 to G6 | C♯3 to E6",
    "Trumpet in B♭ | a major second lower | B♭ | F♯3 to C6 | E3 to B♭5",
    "Horn in F | a perfect fifth lower | F | F♯3 to C6 | B2 to F5",
    "Soprano Saxophone in B♭ | a major second lower | B♭ | B♭3 to F6 | A♭3 to E♭6",
    "Alto Saxophone in E♭ | a major sixth lower | E♭ | B♭3 to F6 | D♭3 to A♭5",
    "Tenor Saxophone in B♭ | a major ninth lower | B♭ | B♭3 to F6 | A♭2 to E♭5",
    "Baritone Saxophone in E♭ | a major thirteenth lower | E♭ | A3 to F6 | C2 to A♭4",
  ]
}

test "on a narrow screen the table is short, shows every fact, and doesn't scroll sideways" {
  tab = open_tab("/")
  tab.resize(each(360, 640, 641), 800)
  expect tab.bounding_box(css("#buying-guide")).height <= 1200.0
  expect tab.texts(css("#buying-guide td")).size == 12 * 5
  expect not tab.overflows_horizontally(css("html, #buying-guide, #buying-guide *"))
}

test "on a phone the headings stay in view, each above its facts" {
  tab = open_tab("/")
  tab.resize(360, 500)
  tab.hover(css("#buying-guide tbody tr:last-child"))
  headings = tab.bounding_boxes(css("#buying-guide th"))
  for i, fact in tab.bounding_boxes(css("#buying-guide tr:last-child td")) {
    expect headings[i].x == fact.x and 0.0 <= headings[i].y < fact.y
  }
}
