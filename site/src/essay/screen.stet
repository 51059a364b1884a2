// A phone gets its staves drawn tighter, and not just smaller.

const widest_phone = 640

pub var is_narrow = Window.size().0 <= widest_phone

task follow_window {
  loop {
    await Window.wait_for(["resize"])
    @is_narrow = Window.size().0 <= widest_phone
  }
}
