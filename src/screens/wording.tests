import /src/people { Resident }
import /src/playing { expected_score, go_backstage, select, write_joke }
import /src/scenes { after_the_bell, before_flos_laugh }

// Returns each number that's followed by "point" or "points", along with that word.
fn scores_on(screen: Str) -> List<Text> {
  words = screen.words().map(word => "{word.trim_chars(ascii_set("()"))}")
  var scores = List<Text>()
  for at, word in words {
    if word == "point" or word == "points" { scores.push("{words[at - 1]} {word}") }
  }

  scores
}

test "a score of -1 is one point, on stage and in the paper" {
  var player = after_the_bell()
  _ = player.play("1")
  expect player.press("t{select(0)}\rt{select(0)}\r").contains("Muttering, 10:38am")
  verdict = player.press("{go_backstage}{write_joke(0, 1)}sy  ")
  expect verdict.contains("1 laughed at once, 3 after a whisper, and 3 groaned.")
  expect verdict.contains(" -1 point\n")

  page = player.press(" ")
  expect page.contains("☆☆☆☆☆  -1 point\n")
  expect page.contains("1. Gus's handcuffs + Clem's bell (-1 point)")
  _ = player.press("sy{go_backstage}")
  expect player.perform().contains("0 points tonight · -1 last night · -1 in all")
}

test "wherever a score has its noun, that's singular just for 1 and -1" {
  // Flo laughs first, and explains the joke to some of her neighbors, while others groan.
  helped = [Resident.bert, :ezra, :gus, :june][..each(0..=4)]
  weary = [Resident.dot, :kit, :len][..each(0..=3)]
  var player = before_flos_laugh(know_setup: helped, are_sick: weary), scores = List<Text>()
  player.state.last_night_points = each(none, some(-1))
  while player.state.screen is :stage(_) { scores.append(scores_on(player.press(" "))) }

  // It's on stage, beside the stars, and in the joke's heading.
  expect scores == List.filled(3, expected_score(2 + helped.size - 2 * weary.size))
}
