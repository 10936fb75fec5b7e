import random
import ./playing { Player, down, draft_joke, escape, go_backstage, up, write_joke }
import ./scenes { after_the_bell, with_all_24_stories }

fn bottom_line(screen: Str) -> Str { screen.lines()[23] }

test "the bottom line lists the keys that work now" {
  var player = after_the_bell()
  expect bottom_line(player.press(""))
    == "←↑↓→ walk  0-9 go to  Space wait  a ask  t tell  n notebook  ? help  q quit"
  expect bottom_line(player.press("?")) == "Enter play  q quit"
  expect bottom_line(player.press("\rt"))
    == "↑↓ choose  Enter tell everyone within earshot  Esc never mind"
  _ = player.press(escape)
  expect bottom_line(player.press("n"))
    == "↑↓ choose  Enter start a joke  1-5 drop one  s showtime  Esc close"
  expect bottom_line(player.press(draft_joke(0, 1)))
    == "↑↓ choose  Enter use as the punchline  Esc never mind"
  expect bottom_line(player.press("\rs")) == "y yes  n no"
  expect bottom_line(player.press("yn")) == "Enter open the notebook  q quit"
  expect bottom_line(player.press("\rsy")) == "Space go on  q quit"
  expect bottom_line(player.finish_show())
    == "↑↓ scroll  PgUp/PgDn turn the page  s stay another day  p play again  q quit"
  _ = player.press("sy")
  player.state.today.wait(600)
  expect bottom_line(player.press("")) == "Enter go backstage  q quit"
  expect bottom_line(player.press("\rsy"))
    == "↑↓ scroll  PgUp/PgDn turn the page  p play again  q quit"
}

test "the top line has room for the longest joke on the second night" {
  var player = with_all_24_stories()
  longest = player.state.stories()
    .sorted_by(story => story.title.size)
    .last_items(2)
    .map(story => player.row_of(story))
  top = player.press("{go_backstage}{write_joke(longest[0], longest[1])}sy").lines()[0]
  expect top.starts_with(" 7:00pm, second day ") and top.ends_with("thief · joke 1 of 1")
}

test "the game waits while the terminal is too small" {
  var player = Player.new(1)
  player.session.resize(each((79, 24), (80, 23)))
  expect player.press(" ").contains("at least 80 by 24")
  player.session.resize((80, 24))
  expect player.press("").contains("9:00am")
}

test "random keys lead through a whole day to a review" {
  seed = u64(each(0..4))
  var player = Player.new(seed), rng = random.new(seed)
  moves = "{up},{down},{escape},\r, ,a,t,n,?,h,1,3,5,6,0".split(',').list()
  player.collect(3)
  for turn in 0..5000 {
    if player.state.screen is :review(_) { break }
    key: Text = if turn > 300 and rng.chance(0.2) { "sy" } else { moves[rng.below(moves.size)] }
    _ = player.press(key)
    player.finish_walk()
  }

  expect player.state.screen is :review(_)
}

test "bursts of keys, clicks and resizes don't panic, and lead to the show only from backstage" {
  set_time_limit(120s)
  seed = u64(each(0..4))
  var player = Player.new(seed), rng = random.new(seed)
  player.collect(3)
  for _ in 0..1500 {
    if rng.chance(0.02) {
      player.session.resize((rng.below(200), rng.below(100)))
      _ = player.render()
      player.session.resize((80, 24))
    }

    if player.session.has_quit() { player.session = ui.Session.new((80, 24)) }
    _ = player.render()
    events = player.session.active_events()
    for _ in 0..=rng.below(3) { player.session.send_event(events[rng.below(events.size)]) }
    player.session.advance(50ms)
    _ = player.render()
    if player.state.screen is :stage(_) | :review(_) { expect player.state.today.comic is none }
  }
}
