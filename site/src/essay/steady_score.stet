// Holds the part of the score that the reader is using where it is in the window. What she does
// there adds and removes remarks above it, even in other chapters, so the page has to scroll by as
// much. A browser's own scroll anchoring won't do, since it may hold something else still, and some
// browsers have none.
//
// The views here have all the handlers for that. They nest as SteadyPage, SteadyScore, and then an
// area that she can use, which is SteadyControls or a SteadyLine. An event's handlers all run
// before the page is redrawn, so it doesn't matter that these come after those of their children.
import browser
import page
import ./draft
import ./undo_controls

const score_id: HtmlName = "score"
const score = "#{score_id}"

// Two selectors: one for the whole area, and one for the thing in it that mustn't move.
data Area { whole: Text, mark: Text }

var in_use: Area? = none

// How far down the window a mark was held, and where that left the score.
data Hold { mark: Text, at: F64, score_top: F64 }

var last_hold: Hold? = none

// This hears Ctrl+Z even when nothing has the focus.
pub view SteadyPage(children: view(), ...main) {
  <main on.keydown={if undo_controls.is_shortcut(event) { hold() }} on.focusin={follow_focus()} ...>
    children()
  </main>
}

// A drag's moves are heard here, since an area that heard them too would capture the pointer.
pub view SteadyScore(children: view(), ...figure) {
  <figure id={score_id} on.pointermove={if draft.is_dragged_by(event.id) { hold() }} ...>
    children()
  </figure>
}

pub view SteadyControls(children: view(), ...div) {
  <SteadyArea id="score-controls" mark=".spiral" ...>children()</SteadyArea>
}

// Undoing a new key can change a staff's size a little, so it's held by its middle line.
pub view SteadyLine(id: HtmlName, children: view(), ...div) {
  <SteadyArea id={id} mark=".lines line:nth-child(3)" ...>children()</SteadyArea>
}

// A click on a switch's words would focus it anyway, but would also scroll it into view.
pub view SteadySwitch(id: HtmlName, children: view(), ...input) {
  <div role="presentation" on.click={document.element("input#{id}").focus(prevent_scroll: true)}>
    <label><input id={id} type="checkbox" role="switch" .../>children()</label>
  </div>
}

// `mark` is a selector inside this element.
view SteadyArea(id: HtmlName, mark: Str, children: view(), ...div) {
  fn use() {
    @in_use = Area { whole: "#{id}", mark: "#{id} {mark}" }
    hold()
  }

  <div
    id={id}
    role="presentation"
    on.pointerdown={use()}
    on.pointerup={use()}
    on.pointercancel={use()}
    on.click={use()}
    on.change={use()}
    on.focusin={use()}
    // A finger leaves the focus where it was, so Ctrl+Z may be meant for another area.
    on.keydown={if event.ctrl or event.meta { hold() } else { use() }}
    ...
  >
    children()
  </div>
}

// An area stays in use until something outside it gets the focus.
fn follow_focus() {
  if @in_use is some(area) and not page.exists("{area.whole}:focus-within") { @in_use = none }
}

// Makes up for whatever the current event changes. The browser takes no input between the two
// measurements, so none of the difference is the reader's own scrolling.
action hold() {
  skip if running

  // If she has scrolled away from it, she's looking at something else.
  area = @in_use else return
  whole = box_of(area.whole)
  if whole.y + whole.height < 0.0 or whole.y > F64(Window.size().1) { return }

  score_top = box_of(score).y
  at = place_for(area.mark, score_top)

  await next_draw()

  // Sticky controls could stay put while the staves beside them jump, so the score goes first.
  scroll_back(score, score_top)
  scroll_back(area.mark, at)
  @last_hold = Hold { mark: area.mark, at, score_top: box_of(score).y }
}

// The page scrolls by whole pixels, and what's left over each time mustn't add up. But that's
// forgotten once she scrolls or uses something else, since moving stuck controls by even a fraction
// of a pixel would take the page all the way to where they come unstuck.
fn place_for(mark: Str, score_top: F64) -> F64 {
  top = box_of(mark).y
  last = @last_hold else return top
  is_as_left = last.mark == mark and last.score_top == score_top and (top - last.at).abs() < 1.0
  if is_as_left { last.at } else { top }
}

fn box_of(selector: Str) -> page.Rect { page.rect(selector) else panic("{selector} isn't drawn") }

// An element that sticks to the window moves less than the page does, so it may take several goes.
fn scroll_back(selector: Str, top: F64) {
  var drift = box_of(selector).y - top
  while drift.abs() > 0.5 {
    from = window.scroll_y
    window.scroll_by(0.0, drift)
    remaining = box_of(selector).y - top

    // It's as near as it can get once the page won't move, or has gone a little past.
    if window.scroll_y == from or remaining * drift < 0.0 { return }
    drift = remaining
  }
}
