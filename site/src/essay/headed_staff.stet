// What the score's staves and the last chapter's share. Each has a whole tune on one line, under a
// heading with its key and a button to hear it.
import ../engraving/layout { Frame }
import ../music/instrument { Instrument }
import ../music/key { Key }
import ../music/melody { Melody }
import ./portraits { Portrait }
import ./screen

// Staves that leave the same room for a signature have their notes one above another.
pub fn frame_for(page: Melody, signature_room: Int) -> Frame {
  width = if screen.is_narrow { 490 + signature_room * layout.sign_width } else { 680 }
  layout.frame_for([page], width, signature_room)
}

// `children` is the button.
pub view Heading(title: Str, in_key: Key, portrait: Instrument? = none, children: view()) {
  <div class="heading">
    if portrait is some(player) { <Portrait of={player}/> }
    <p>
      <b>{title}</b>
      <span class="key-name">"{in_key.name()}, {in_key.signature_name()}"</span>
    </p>
    children()
  </div>
}
