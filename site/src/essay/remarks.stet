// What's said below a part: that its key has a simpler name, and which notes are out of range. The
// sentences come from wording.stet.
import icons { Icon }

// A screen reader reads these out as they change.
pub view Remarks(announcement: Text? = none, warnings: List<Text>) {
  <div aria-live="polite">
    <Announcement text={announcement}/>
    for warning in warnings {
      <p class="remark range-warning"><Icon name={icons.triangle_alert}/><span>{warning}</span></p>
    }
  </div>
}

pub view Announcement(text: Text?) {
  if text is some(words) {
    <p class="remark announcement"><Icon name={icons.info}/><span>{words}</span></p>
  }
}
