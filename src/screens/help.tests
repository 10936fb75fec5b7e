import /src/playing { Player }

test "all of the help fits on the screen" {
  var player = Player.new(1)
  rules = player.press("?")
  expect rules.contains("Y O U   H A D")
    and rules.contains("costs you 2.")
    and not rules.contains("…")
  expect rules.contains("stay (s)") and rules.contains("callback") and rules.contains("point more.")
  expect player.press("\r").contains("Within earshot")
}
