import test_tabs { open_tab }
import ./reading { read_staff }

with test_tabs

test "each part is drawn with its own signature and accidentals" {
  tab = open_tab("/")
  expect read_staff(tab, ".voice-flute") == "bB4 | D4 E4 F4 G4 A4 F4 A4 #G4 E4 G4 nG4 bE4 G4"
  expect read_staff(tab, ".voice-saxophone")
    == "#F5 #C5 | B4 C5 D5 E5 F5 D5 F5 #E5 C5 E5 nE5 nC5 E5"
}
