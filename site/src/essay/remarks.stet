// What's said below a part: that its key has a simpler name, and which notes are out of range.
import icons { Icon }
import ../music/instrument { Instrument }
import ../music/melody { Melody }
import ../music/part { Part }
import ./wording

// A staff that's transposed back shows neither the part's key nor its written notes.
pub view Remarks(
  player: Instrument,
  reading: Part,
  called: Str? = none,
  is_transposed_back: Bool = false,
) {
  <div aria-live="polite">
    if not is_transposed_back { <Announcement of={reading}/> }
    <RangeWarnings
      player={player}
      page={reading.page}
      called={called}
      says_as_written={is_transposed_back}
    />
  </div>
}

// Unless it's `called` something else, the instrument has its short name, such as "horn".
pub view RangeWarnings(
  player: Instrument,
  page: Melody,
  called: Str? = none,
  says_as_written: Bool = false,
) {
  for text in wording.range_warnings(
    player,
    called else player.short_name,
    page,
    says_as_written: says_as_written,
  ) {
    <p class="remark range-warning"><Icon name={icons.triangle_alert}/><span>{text}</span></p>
  }
}

// `lead` says whose part it is, where that isn't plain from the staff above.
pub view Announcement(of: Part, lead: Str = "") {
  if wording.announcement(of) is some(text) {
    <p class="remark announcement"><Icon name={icons.info}/><span>"{lead}{text}"</span></p>
  }
}
