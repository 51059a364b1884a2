// The sentences that the page works out, kept apart from the views so that they're quick to test.
import ../music/instrument { Instrument, Side, Stray }
import ../music/interval
import ../music/melody { Melody }
import ../music/part { Part }
import ../music/verdict { Verdict }

// Such as "a, b and c".
pub fn listed(items: [Text]) -> Text {
  if items.size <= 1 { return items.join("") }
  "{items[..items.size - 1].join(", ")} and {items[items.size - 1]}"
}

// Such as "2 semitones too low".
pub fn miss(semitones: Int) -> Text {
  "{semitones.abs().with_noun("semitone", "semitones")} {too_far(semitones)}"
}

fn too_far(distance: Int) -> Str {
  if distance < 0 { "too low" } else { "too high" }
}

pub fn answer(given: Verdict) -> Text {
  match given {
    :wrong_key(semitones) => "No. It sounds {miss(semitones)}."
    :wrong_octave(count) => "Nearly. It’s in the right key, but sounds {interval.usual_name(12 * count)} {too_far(count)}."
    :out_of_range => "It’s at the right pitch, but this tune goes out of your range."
    :yes => "Yes. It sounds just as it should."
  }
}

// Such as "a major ninth lower".
pub fn how_it_sounds(player: Instrument) -> Text {
  if player.written_up == 0 { return "as written" }
  "{interval.usual_name(player.written_up)} {if player.written_up > 0 { "lower" } else { "higher" }}"
}

pub fn announcement(of: Part) -> Text? {
  keys = try of.equivalents
  strict = "Spelled by interval, this is {keys.strict.name()}, with {keys.strict.signature_name()}."
  simpler = "{keys.simpler.name()}, which sounds the same and has {keys.simpler.signature_name()}"
  if of.page.key == keys.strict {
    "{strict} It would be simpler in {simpler}."
  } else {
    "{strict} It’s respelled here in {simpler}."
  }
}

// A sentence for the notes that are too low, and one for those that are too high, if there are any.
pub fn range_warnings(player: Instrument, page: Melody) -> List<Text> {
  past_limits(player, player.short_name, page).map(rest => "Too {rest}")
}

// For a staff that's transposed back, and so doesn't show the notes that these name.
pub fn range_warnings_as_written(player: Instrument, page: Melody) -> List<Text> {
  past_limits(player, player.short_name, page).map(rest => "As written, too {rest}")
}

// For the last chapter, where "the clarinet" could be any of three.
pub fn range_warnings_by_part_name(player: Instrument, page: Melody) -> List<Text> {
  past_limits(player, player.part_name, page).map(rest => "Too {rest}")
}

// Such as "low for the flute: B3 (note 1). Its lowest written note is C4."
fn past_limits(player: Instrument, name: Str, page: Melody) -> List<Text> {
  strays = player.strays(page)
  var phrases = List<Text>()
  for side in Side.all {
    found = strays.filter(stray => stray.side == side)
    if found.is_empty() { continue }
    notes = name_strays(found)
    phrases.push(match side {
      :below =>
        "low for the {name}: {notes}. Its lowest written note is {player.lowest.full_name()}."
      :above =>
        "high for the {name}: {notes}. Its highest written note is {player.highest.full_name()}."
    })
  }

  phrases
}

// Such as "B3 (notes 1 and 3), A3 (note 2)".
fn name_strays(strays: [Stray]) -> Text {
  var places = Map<Text, List<Text>>()
  for stray in strays {
    places.get_or_insert(stray.pitch.full_name(), []).push("{stray.position + 1}")
  }

  places
    .map(
      (
        name,
        numbers,
      ) => "{name} ({if numbers.size == 1 { "note" } else { "notes" }} {listed(numbers)})"
    )
    .join(", ")
}
