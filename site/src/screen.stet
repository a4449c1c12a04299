// Whether the window is too narrow for the text and the chart to go side by side.

// The style sheets change at this width too.
const narrow = "(max-width: 48rem)"

pub var is_narrow = Window.matches_media(narrow)

task follow_window {
  loop {
    await Window.wait_for(["resize"])
    @is_narrow = Window.matches_media(narrow)
  }
}
