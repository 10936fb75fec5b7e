import /src/playing { Player, cell_under, down, escape, line_with, select, write_joke }
import /src/scenes {
  after_the_bell, after_the_handcuffs, after_the_short_day, listed_title, with_all_24_stories,
}

test "a story that was witnessed can be told, or not" {
  var player = Player.new(1)
  player.collect(1)
  expect player.press("").contains("You were there!")
  expect player.press("t").contains("Tell which story?")
  expect not player.press(escape).contains("You tell")
  expect player.press("t\r").contains("You tell")
}

test "the story that's chosen is the one that's told, once" {
  var player = Player.new(1)
  player.collect(2)
  chosen = player.state.stories()[1]
  _ = player.press("t{down}\r")
  [line] = player.diary_lines().filter(each => each.contains("You tell")) else panic("not once")
  expect line.contains(chosen.title)
}

test "the telling dialog warns before a third hearing" {
  var player = after_the_handcuffs()
  _ = player.play("1")
  for heading in ["New to", "Old news to", "Too much for"] {
    dialog = player.press("t").lines().filter_map(line => line.cut_text("│").1)
    column = dialog[0].find_bytes(heading) else panic("it has that heading")
    expect dialog[1].find_bytes("AB") == column
    _ = player.press("\r")
  }
}

test "only on the second day is there a mark for yesterday's stories, here and in the notebook" {
  var first = after_the_bell(), second = after_the_short_day()
  dialog = first.press("t")
  expect dialog.contains("│ Gus's handcuffs   CJ") and not dialog.contains("yesterday")
  _ = first.press(escape)
  expect line_with(first.press("n"), "only saw it")
    == "A number counts hearings. 0 only saw it, · doesn't know it, 3+ is sick of it."

  expect second.press("t").contains("│ *Gus's handcuffs")
  _ = second.press(escape)
  expect line_with(second.press("n"), "only saw it")
    == "Hearings: 0 only saw it, · doesn't know it, 3+ is sick of it. * is yesterday's."
}

test "each of 24 stories can be chosen to tell, with the headings in view" {
  var player = with_all_24_stories()
  expect player.state.today.company() == [:clem]
  _ = player.press("t")
  talk = player.state.today.talk
  for story in player.state.stories() {
    dialog = player.press("")
    headings = line_with(dialog, "Too much for")
    heading = if not talk.knows(:resident(:clem), story) {
      "New to"
    } else if talk.hearings(:resident(:clem), story) < 2 {
      "Old news to"
    } else {
      "Too much for"
    }

    expect cell_under(headings, heading, player.chosen_row(listed_title(story)), 1) == "C"
    expect dialog.contains("* is yesterday's.")
    _ = player.press(down)
  }
}

test "the first and the last of 24 stories can each be told, and can be paired" {
  var player = with_all_24_stories()
  known = player.state.stories()
  row = each(0, 23)
  _ = player.press("t{select(row)}\r")
  telling = "5:18pm You tell Clem about {known[row].title}."
  expect player.diary_lines().any(line => line.starts_with(telling))
  notes = player.press("n{write_joke(row, 23 - row)}")
  expect notes.contains("1. {known[row].title} + {known[23 - row].title}")
}
