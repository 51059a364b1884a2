import test_tabs { css, open_tab }

with test_tabs

test "the guide states each instrument's part and range" {
  tab = open_tab("/")
  expect tab.texts(css("#buying-guide td")).chunks(5).map(row => row.join(" | ")) == [
    "Flute | Flute | C | C4 to C7 | C4 to C7",
    "Clarinet | Clarinet in B♭ | B♭ | E3 to G6 | D3 to F6",
    "Horn | Horn in F | F | F♯3 to C6 | B2 to F5",
    "Saxophone | Alto Saxophone in E♭ | E♭ | B♭3 to F6 | D♭3 to A♭5",
  ]
}
