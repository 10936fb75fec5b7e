// Plays whole days in different styles, to check that the game rewards playing it well.
import random
import ./act { Joke }
import ./day { Day }
import ./fixtures
import ./gossip
import ./hall { Seating }
import ./model
import ./people { Resident }
import ./reader
import ./review
import ./show { Show }
import ./stories { Story }
import ./village { Spot }

type Style =
  | idler     // stays where they are all day
  | listener  // goes about asking, but tells nobody anything
  | bore      // tells the same two stories to anyone who's near
  | spreader  // listens, and tells stories to those who haven't heard them

// How many stories a spreader works on.
const repertoire = 9

// Counts those who'd learn the story, less those who'd only hear it again.
fn worth_telling(today: Day, story: Story, company: [Resident]) -> Int {
  company.sum(resident => {
    person = people.Person.resident(resident)
    if today.talk.knows(person, story) { -today.talk.hearings(person, story) } else { 1 }
  })
}

fn take_turn(edit today: Day, style: Style) {
  if style is :idler { return today.wait(60) }
  known = today.talk.stories_of(:comic)
  company = today.company()
  if style is :bore and known.size >= 2 and company.size > 0 {
    return today.tell(known[today.now % 2])
  }

  if style is :spreader {
    best = known.first_items(repertoire).max_by(story => worth_telling(today, story, company))
    if best is some(story) and worth_telling(today, story, company) >= 2 {
      return today.tell(story)
    }
  }

  today.ask() catch _ {
    fixtures.step_toward(edit today, [destination(today, style)])
  }
}

// Heads for whoever has the most to tell or to learn, for the length of the walk.
fn destination(today: Day, style: Style) -> Spot {
  known = today.talk.stories_of(:comic)
  here = fixtures.where_comic_is(today)
  spots = Resident.all.map(resident => today.spot_of(resident))
  spots.max_by(spot => {
    company = today.residents_near(spot)
    var worth = company.count(resident => gossip.answer(today.talk, resident) is not none)
    if style is :spreader {
      worth += known.first_items(repertoire)
        .map(story => worth_telling(today, story, company))
        .filter(n => n >= 2)
        .sum()
    }

    worth * 100 / (10 + (spot.x - here.x).abs() + (spot.y - here.y).abs())
  }) else panic("there are residents")
}

fn spend_day(seed: u64, style: Style) -> Day {
  var today = Day.new(seed)
  while not today.is_over() { take_turn(edit today, style) }
  today
}

// Performs whichever new joke would do best, until the act is full.
fn best_show(seed: u64, today: Day) -> Show {
  var seating = Seating.new(), rng = random.new(seed)
  seating.shuffle(edit rng)
  var evening = Show.new(today.talk, seating)
  known = today.talk.stories_of(:comic)
  jokes = known.flat_map(setup => known.map(punchline => Joke { setup, punchline }))
  var unused = jokes.filter(joke => Int(joke.setup) < Int(joke.punchline))
  for _ in 0..act.max_jokes {
    best = unused.find_max_by(joke => {
      var trial = copy evening
      trial.perform(joke)
      trial.points()
    }) else break

    evening.perform(unused.remove(best))
  }

  evening
}

fn play(seed: u64, style: Style) -> Show { best_show(seed, spend_day(seed, style)) }

fn typical_stars(style: Style) -> Size {
  scores = List.filled_by(9, seed => play(u64(seed), style).points())
  review.stars(scores.sum() / scores.size)
}

test "standing about earns one star" { expect typical_stars(:idler) == 1 }
test "wearing out two stories earns no stars" { expect typical_stars(:bore) == 0 }
test "collecting stories earns two stars" { expect typical_stars(:listener) == 2 }
test "spreading them with care earns four stars" { expect typical_stars(:spreader) == 4 }

test "after a whole day, the review traces every laugh to an eyewitness" {
  seed = u64(each(0..3))
  today = spend_day(seed, each(Style.all))
  evening = best_show(seed, today)
  jokes = evening.receptions.map(reception => reception.joke)
  var minds = model.Minds.new()
  minds.expect_show(evening, today.talk, evening.seating, jokes)
  reader.expect_traced(evening)
}
