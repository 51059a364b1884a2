import ../music/instrument { Instrument }

test "each family has a sound of its own" {
  (one, other) = (each(Instrument.all), each(Instrument.all))
  expect (timbre_of(:wind(one)).harmonics == timbre_of(:wind(other)).harmonics)
    == (one.family == other.family)
}
