// An interval counts both lines and spaces on the staff and semitones. Keeping the two apart is
// what tells a major second from a diminished third, and so what decides how a moved note is
// spelled.

// Both counts are negative for an interval that goes down.
pub data Interval { steps: Int, semitones: Int }

pub const unison = Interval { steps: 0, semitones: 0 }

pub fn Interval.reversed(self) -> Interval { Interval { steps: -@steps, semitones: -@semitones } }

pub fn Interval.plus(self, other: Interval) -> Interval {
  Interval { steps: @steps + other.steps, semitones: @semitones + other.semitones }
}

// How many sharps this adds to a key signature, where a flat counts as minus one.
pub fn Interval.fifths(self) -> Int { 7 * @semitones - 12 * @steps }

// Every distance up to two octaves, as musicians usually spell it. The index is its semitones.
const usual_spellings: List<(Int, Text)> = [
  (0, "a unison"),
  (1, "a minor second"),
  (1, "a major second"),
  (2, "a minor third"),
  (2, "a major third"),
  (3, "a perfect fourth"),
  (3, "an augmented fourth"),
  (4, "a perfect fifth"),
  (5, "a minor sixth"),
  (5, "a major sixth"),
  (6, "a minor seventh"),
  (6, "a major seventh"),
  (7, "an octave"),
  (8, "a minor ninth"),
  (8, "a major ninth"),
  (9, "a minor tenth"),
  (9, "a major tenth"),
  (10, "a perfect eleventh"),
  (10, "an augmented eleventh"),
  (11, "a perfect twelfth"),
  (12, "a minor thirteenth"),
  (12, "a major thirteenth"),
  (13, "a minor fourteenth"),
  (13, "a major fourteenth"),
  (14, "two octaves"),
]

// A distance up or down, of at most two octaves.
pub type Semitones = Int where -24 <= it <= 24

pub fn usual(semitones: Semitones) -> Interval {
  claim result.semitones == semitones

  (steps, _) = usual_spellings[semitones.abs()]
  Interval { steps: if semitones < 0 { -steps } else { steps }, semitones }
}

// The name of `usual(semitones)`, without its direction.
pub fn usual_name(semitones: Semitones) -> Text { usual_spellings[semitones.abs()].1 }

expect usual(7).fifths() == 1 and usual(2).fifths() == 2 and usual(-2).fifths() == -2
expect usual(-9) == Interval { steps: -5, semitones: -9 }
expect usual_name(-9) == "a major sixth" and usual_name(21) == "a major thirteenth"

test "no usual spelling changes a signature by more than six" {
  expect usual(each(-24..=24)).fifths().abs() <= 6
}

test "an interval that's an octave wider is spelled with the same letters" {
  semitones = each(0..=12)
  expect usual(semitones + 12) == usual(semitones).plus(usual(12))
}
