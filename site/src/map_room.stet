// How wide a map can be drawn, in pixels.

// It's about what a sheet of A4 or Letter leaves.
const paper = 680.0

var window_width = Window.size().0
var is_printing = false

// style.css and the panels take up to this much of the window. A map that has a little more room is
// stretched to fill it.
pub live width = if @is_printing { paper } else { 0.9 * F64(min(@window_width, 1344)) - 22.0 }

task follow_window {
  loop {
    await Window.wait_for(["resize"])
    @window_width = Window.size().0
  }
}

task follow_printing {
  loop {
    await Window.wait_for(["beforeprint"])
    @is_printing = true
    await Window.wait_for(["afterprint"])
    @is_printing = false
  }
}
