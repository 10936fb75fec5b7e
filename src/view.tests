// Returns the text on the screen after these keys are typed.
fn screen_after(keys: Str) -> Text {
  var today = Day.new(1), session = ui.Session.new((80, 24))
  session.send_keys(keys)
  frame = session.render((edit provider) => with ui.View = edit provider { draw(edit today) })
  frame.text()
}

test "the map has the comic and a sign for each place" {
  screen = screen_after("")
  expect screen.contains("@") and village.Place.all.all(place => screen.contains(place.label))
}

test "an arrow takes a pace" { expect screen_after("\x1b[A\x1b[D").contains("9:02am") }
