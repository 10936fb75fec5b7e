import random
import ./playing { Player, down, escape, go_backstage, up, write_joke }
import ./scenes { with_all_24_stories }

test "the game waits while the terminal is too small" {
  var player = Player.new(1)
  player.session.resize(each((79, 24), (80, 23)))
  expect player.press(" ").contains("at least 80 by 24")
  player.session.resize((80, 24))
  expect player.press("").contains("9:00am")
}

test "random keys lead through a whole day to a review" {
  seed = u64(each(0..4))
  var player = Player.new(seed), rng = random.new(seed)
  moves = "{up},{down},{escape},\r, ,a,t,n,?,h,1,3,5,6,0".split(',').list()
  player.collect(3)
  for turn in 0..5000 {
    if player.state.screen is :review(_) { break }
    key: Text = if turn > 300 and rng.chance(0.2) { "sy" } else { moves[rng.below(moves.size)] }
    _ = player.press(key)
    player.finish_walk()
  }

  expect player.state.screen is :review(_)
}

test "bursts of keys, clicks and resizes don't panic, and lead to the show only from backstage" {
  set_time_limit(120s)
  seed = u64(each(0..4))
  var player = Player.new(seed), rng = random.new(seed)
  player.collect(3)
  for _ in 0..1500 {
    if rng.chance(0.02) {
      player.session.resize((rng.below(200), rng.below(100)))
      _ = player.render()
      player.session.resize((80, 24))
    }

    if player.session.has_quit() { player.session = ui.Session.new((80, 24)) }
    _ = player.render()
    events = player.session.active_events()
    for _ in 0..=rng.below(3) { player.session.send_event(events[rng.below(events.size)]) }
    player.session.advance(50ms)
    _ = player.render()
    if player.state.screen is :stage(_) | :review(_) { expect player.state.today.comic is none }
  }
}

test "the top line has room for the longest joke on the second night" {
  var player = with_all_24_stories()
  longest = player.state.stories()
    .sorted_by(story => story.title.size)
    .last_items(2)
    .map(story => player.row_of(story))
  top = player.press("{go_backstage}{write_joke(longest[0], longest[1])}sy").lines()[0]
  expect top.starts_with(" 7:00pm, second day ") and top.ends_with("thief · joke 1 of 1")
}
