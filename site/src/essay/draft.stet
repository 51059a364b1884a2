// The reader's own tune, which every chapter from the second on is drawn from.
import extra/undo
import ../sound/tones { Stand, Voice }
import ../music/instrument { Instrument }
import ../music/melody { Melody }
import ../music/part { Part, Spelling }
import ../music/songbook { Song }
import ../music/tune { Direction, Inflection, Octave, Signature, Tune }
import ../sound/playback

// `song` is what the tune started as, and `picked` is its key before any steps by a semitone.
data Draft { song: Song, tune: Tune, picked: Signature }

fn Draft.new(song: Song) -> Draft {
  Draft { song, tune: song.tune(), picked: song.tune().signature }
}

// The pointer that drags the selected note, and where it went down. The lengths are in pixels.
pub data Grip { pointer: Int, y: F64, step_height: F64 }

// A drag is one step to undo, however far it wanders. So it keeps the draft from before it.
data Drag { grip: Grip, position: Size, before: Draft }

var draft = Draft(:mountain_king)
var history = undo.History<Draft>.new()
var last_selected: Size = 0

var drag: Drag? = none

pub var spelling = Spelling.simpler

pub live song = @draft.song
pub live current = @draft.tune
pub live concert: Melody = @current.melody()

// The tune as it was before any drag that's going on. Whatever affects the page's height goes by
// this, so that a staff doesn't move away from under the pointer.
pub live settled: Melody = (@drag?.before else @draft).tune.melody()

// Another song may have fewer notes.
pub live selected: Size = if @last_selected < @current.notes.size { @last_selected } else { 0 }

pub live can_undo = @history.can_undo()
pub live can_redo = @history.can_redo()

pub fn part_for(player: Instrument) -> Part { part.written_for(player, @concert, @spelling) }

pub fn settled_part_for(player: Instrument) -> Part {
  part.written_for(player, @settled, @spelling)
}

// A stand that has the right page for its player.
pub fn stand_for(voice: Voice) -> Stand {
  match voice {
    :piano => Stand { voice, page: @concert }
    :wind(player) => Stand { voice, page: part_for(player).page }
  }
}

pub fn sound_selected(voice: Voice) { playback.play_note(stand_for(voice), @selected) }

// What's playing would no longer match the page, so every change stops it.
fn interrupt() {
  end_drag()
  playback.stop()
}

fn change_to(next: Draft) {
  interrupt()
  @history.change(edit @draft, (edit it) => it = next)
}

fn reshape(next: Tune) { change_to(Draft { ..@draft, tune: next }) }

pub fn start_from(chosen: Song) { change_to(Draft(chosen)) }

// Picking the key that she's already in changes nothing, so it leaves no step to undo.
pub fn set_key(signature: Signature) {
  picked = if signature == @current.signature { @draft.picked } else { signature }
  change_to(Draft { ..@draft, tune: Tune { ..@current, signature }, picked })
}

pub fn set_octave(octave: Octave) { reshape(Tune { ..@current, octave }) }

pub fn can_move_a_semitone(by: Direction) -> Bool {
  @current.semitone_away(by, @draft.picked) is not none
}

pub fn move_a_semitone(by: Direction) {
  if @current.semitone_away(by, @draft.picked) is some(next) { reshape(next) }
}

pub fn set_spelling(chosen: Spelling) { @spelling = chosen }

pub fn select(position: Size) { @last_selected = position }

pub fn move_selected(steps: Int) {
  var next = copy @current
  next.move_note(@selected, steps)
  reshape(next)
}

pub fn inflect_selected(inflection: Inflection) {
  var next = copy @current
  next.notes[@selected].inflection = inflection
  reshape(next)
}

pub fn go_back() {
  interrupt()
  @history.undo(edit @draft)
}

pub fn go_forward() {
  interrupt()
  @history.redo(edit @draft)
}

// A second finger takes over from the first.
pub fn begin_drag(position: Size, grip: Grip) {
  interrupt()
  select(position)
  @drag = Drag { grip, position, before: @draft }
}

pub fn is_dragged_by(pointer: Int) -> Bool { @drag?.grip.pointer == pointer }

// This counts from where the drag began, so a note that comes back gets its accidental back.
pub fn drag_to(y: F64) {
  Drag { grip, position, before } = @drag else return
  var next = copy before
  next.tune.move_note(position, ((grip.y - y) / grip.step_height).round().to_int_clamped(-99, 99))
  @draft = next
}

pub fn end_drag() {
  if @drag.take() is some(ended) and ended.before != @draft { @history.record(ended.before) }
}

pub fn cancel_drag() {
  if @drag.take() is some(canceled) { @draft = canceled.before }
}
