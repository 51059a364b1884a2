// A phone gets its staves drawn tighter, and not just smaller.
import ../engraving/layout

const widest_phone = 640

pub var is_narrow = Window.size().0 <= widest_phone

// For a staff that has the whole tune on one line.
pub fn staff_width(signature_room: Int) -> Int {
  if @is_narrow { 490 + signature_room * layout.sign_width } else { 680 }
}

task follow_window {
  loop {
    await Window.wait_for(["resize"])
    @is_narrow = Window.size().0 <= widest_phone
  }
}
