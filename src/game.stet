// The state of the interface, and what the player can do to it.
import random
import ./act { Act, Joke }
import ./clock
import ./day { Day }
import ./hall { Seating }
import ./hearsay { Hearsay }
import ./people { Person }
import ./performance { Performance }
import ./show { Show }
import ./stories { Story }
import ./village { Place }

pub type Screen = village | telling | notebook | stage(Performance) | review(Show)

pub type Question = quit | wait_backstage | short_act | second_day | new_game

pub data Game {
  number: u64,
  today: Day,
  seating: Seating,
  act: Act,
  // This is none on the first day.
  last_night_points: Int? = none,
  screen: Screen = :village,
  question: Question? = none,
  shows_help: Bool = false,
  // Where the comic is walking to by themselves.
  destination: Place? = none,
  // The selected row of `stories()`.
  cursor: Size = 0,
  // The first half of the joke that's being written.
  setup: Story? = none,
  // Why the last key did nothing.
  notice: Text = "",
}

// The game's number seeds a separate stream for each of these, so that how the first day was played
// can't change them. The first day itself has stream 0.
const first_seats_stream = 1
const second_day_stream = 2
const second_seats_stream = 3

pub fn Game.new(number: u64) -> Game {
  seating = shuffled_seats(number, first_seats_stream)
  Game { number, today: Day.new(number), seating, act: Act.new() }
}

fn shuffled_seats(number: u64, stream: Int) -> Seating {
  var seating = Seating.new(), rng = random.stream(number, stream)
  seating.shuffle(edit rng)
  seating
}

pub fn Game.is_second_day(self) -> Bool { @last_night_points is not none }

pub fn Game.stories(self) -> List<Story> { @today.talk.stories_of(:comic) }

pub fn Game.selected(self) -> Story? { @stories().get(@cursor) }

// Takes one pace toward the destination.
pub fn Game.travel(edit self) {
  claim @has_kept(old self, new_events: Hearsay.record.calls.size)

  place = @destination else return
  if @today.comic is some(here)
      and village.first_step(here, spot => place.has(spot)) is some(direction) {
    @today.walk(direction)
  }

  has_arrived = @today.comic is some(here) and place.has(here)
  if has_arrived or @today.is_over() { @destination = none }
}

pub fn Game.ask(edit self) {
  claim Day.ask.calls.size == 1
  claim @has_kept(old self, new_events: Hearsay.record.calls.size)

  @today.ask() catch refusal { @notice = refusal.message }
}

pub fn Game.offer_stories(edit self) {
  if @stories().is_empty() {
    @notice = day.Refusal.unknown_story.message
  } else if @today.company().is_empty() {
    @notice = day.Refusal.nobody_near.message
  } else {
    @screen = :telling
  }
}

pub fn Game.tell_selected(edit self) {
  claim Day.tell.calls.size == 1
  claim before Day.tell(_, story) { story == (old self).selected() }
  claim @has_kept(old self, new_events: Hearsay.record.calls.size)

  @screen = :village
  @today.tell(@stories()[@cursor]) catch refusal { @notice = refusal.message }
}

// Says that the game's own record has all that it had, and this many events more.
spec fn Game.has_kept(self, earlier: Game, new_events: Int) -> Bool {
  earlier.today.talk.events.is_prefix_of(@today.talk.events)
    and @today.talk.events.size == earlier.today.talk.events.size + new_events
}

// Makes the selected story a setup, or the punchline for the one that's already been picked.
pub fn Game.pick_selected(edit self) {
  story = @selected() else return
  if @setup.take() is some(setup) {
    @act.add(@today.talk, Joke { setup, punchline: story }) catch refusal {
      @notice = refusal.message
    }
  } else if @act.jokes.size == act.max_jokes {
    @notice = act.Refusal.full.message
  } else {
    @setup = story
  }
}

// If a joke is half written, this only abandons it.
pub fn Game.leave_notebook(edit self) {
  if @setup.take() is none { @screen = :village }
}

pub fn Game.go_backstage(edit self) {
  claim @today.now == clock.showtime and @today.comic is none

  // The comic has just the stories and the jokes that they went in with.
  claim every story: Story { @stories().has(story) == (old self).stories().has(story) }
  claim @act == old @act

  // The spot that they left from can't change the seats, or anything else outside the day.
  claim identical(self, Game { ..old self, today: @today, screen: :notebook })

  @today.go_backstage()
  @screen = :notebook
}

pub fn Game.request_show(edit self) {
  claim if (old @today).now == clock.showtime and old @act.jokes.size == 5 {
    @opens_show_from(old self)
  } else {
    question: Question = if (old @today).now == clock.showtime {
      :short_act
    } else {
      :wait_backstage
    }

    identical(self, Game { ..old self, question })
  }

  if not @today.is_over() {
    @question = :wait_backstage
  } else if @act.jokes.size < act.max_jokes {
    @question = :short_act
  } else {
    @go_on_stage()
  }
}

pub fn Game.go_on_stage(edit self) {
  claim @opens_show_from(old self)

  evening = Show.new(@today.talk, @seating)
  @screen = if performance.start(evening, @act.jokes) is some(live) {
    :stage(live)
  } else {
    :review(evening)
  }
}

// Says that the show is about to start, from the record, the seats and the jokes in that notebook.
spec fn Game.opens_show_from(self, earlier: Game) -> Bool {
  match @screen {
    :stage(live) => earlier.sets_stage_for(live.evening) and live.jokes == earlier.act.jokes
    :review(evening) => earlier.sets_stage_for(evening) and earlier.act.jokes.is_empty()
    :village | :telling | :notebook => false
  }
}

spec fn Game.sets_stage_for(self, evening: Show) -> Bool {
  evening.talk == @today.talk and evening.seating == @seating and evening.receptions.is_empty()
}

pub fn Game.continue_show(edit self) {
  // The review is of the show that was on stage, and comes only after its last joke.
  claim if old @screen is :stage(earlier) {
    match @screen {
      :stage(live) => live.is_one_beat_after(earlier)
      :review(evening) => identical(evening, earlier.evening) and earlier.is_complete()
      :village | :telling | :notebook => false
    }
  }

  if edit @screen is :stage(live) and not live.advance() { @screen = :review(live.evening) }
}

pub fn Game.can_stay(self) -> Bool { @screen is :review(_) and not @is_second_day() }

// Starts the second day, in a village that remembers the first.
pub fn Game.stay(edit self) {
  require @can_stay()

  claim @number == old @number and @is_second_day()
  claim @today.now == clock.morning and @act.jokes.is_empty()
  claim @today.has_the_rest_to_come()
  claim old @screen is :review(evening) and @wakes_after(evening)

  // The jokes that can't be told again are just those that were performed.
  claim old @screen is :review(evening)
    and @act.retired == evening.receptions.map(reception => reception.joke)

  :review(evening) = @screen else panic("only the paper offers to stay")
  self = Game {
    number: @number,
    today: Day.second(random.stream(@number, second_day_stream), copy evening.talk),
    seating: shuffled_seats(@number, second_seats_stream),
    act: Act.new(retired: evening.receptions.map(reception => reception.joke)),
    last_night_points: evening.points(),
  }
}

// Says that nothing has been gained or lost since that show ended, and that it's all yesterday's.
spec fn Game.wakes_after(self, evening: Show) -> Bool {
  @last_night_points == evening.points()
    and @today.talk.events == evening.talk.events
    and @today.talk.dawn == evening.talk.events.size
    and every person: Person, story: Story {
      @today.talk.knows(person, story) == evening.talk.knows(person, story)
        and @today.talk.hearings(person, story) == evening.talk.hearings(person, story)
    }
}
