// The sentences that the page works out, kept apart from the views so that they're quick to test.
import ../music/instrument { Instrument, Side, Stray }
import ../music/interval
import ../music/melody { Melody }
import ../music/part { Part }
import ../music/verdict { Verdict }

// Such as "a, b and c".
pub fn listed(items: [Text]) -> Text {
  if items.size <= 1 { return items.join("") }
  "{items[..items.size - 1].join(", ")} and {items[items.size - 1]}"
}

// Such as "2 semitones too low".
pub fn miss(semitones: Int) -> Text {
  "{semitones.abs().with_noun("semitone", "semitones")} {too_far(semitones)}"
}

fn too_far(distance: Int) -> Str {
  if distance < 0 { "too low" } else { "too high" }
}

pub fn answer(given: Verdict) -> Text {
  match given {
    :wrong_key(semitones) => "No. It sounds {miss(semitones)}."
    :wrong_octave(count) => "Nearly. It’s in the right key, but sounds {interval.usual_name(12 * count)} {too_far(count)}."
    :out_of_range => "It’s at the right pitch, but this tune goes out of your range."
    :yes => "Yes. It sounds just as it should."
  }
}

// Such as "a major ninth lower".
pub fn how_it_sounds(player: Instrument) -> Text {
  if player.written_up == 0 { return "as written" }
  "{interval.usual_name(player.written_up)} {if player.written_up > 0 { "lower" } else { "higher" }}"
}

pub fn announcement(of: Part) -> Text? {
  keys = try of.equivalents
  strict = "Spelled by interval, this is {keys.strict.name()}, with {keys.strict.signature_name()}."
  simpler = "{keys.simpler.name()}, which sounds the same and has {keys.simpler.signature_name()}"
  if of.page.key == keys.strict {
    "{strict} It would be simpler in {simpler}."
  } else {
    "{strict} It’s respelled here in {simpler}."
  }
}

// A sentence for the notes that are too low, and one for those that are too high, if there are any.
// `called` is the instrument's name in them.
pub fn range_warnings(
  player: Instrument,
  called: Str,
  page: Melody,
  says_as_written: Bool = false,
) -> List<Text> {
  too = if says_as_written { "As written, too" } else { "Too" }
  strays = player.strays(page)
  var warnings = List<Text>()
  for side in Side.all {
    found = strays.filter(stray => stray.side == side)
    if not found.is_empty() {
      warnings.push(warning(too, player, called, side, name_strays(found)))
    }
  }

  warnings
}

fn warning(too: Str, player: Instrument, called: Str, side: Side, notes: Str) -> Text {
  match side {
    :below =>
      "{too} low for the {called}: {notes}. Its lowest written note is {player.lowest.full_name()}."
    :above => "{too} high for the {called}: {notes}. Its highest written note is {player.highest.full_name()}."
  }
}

// Such as "B3 (notes 1 and 3), A3 (note 2)".
fn name_strays(strays: [Stray]) -> Text {
  var places = Map<Text, List<Text>>()
  for stray in strays {
    places.get_or_insert(stray.pitch.full_name(), []).push("{stray.position + 1}")
  }

  places
    .map(
      (
        name,
        numbers,
      ) => "{name} ({if numbers.size == 1 { "note" } else { "notes" }} {listed(numbers)})"
    )
    .join(", ")
}
