// A plain version of the rules, to compare the game with. The game reads everything back from one
// record. Here each person has a memory of their own, which is brought up to date as things happen.
import ./act { Joke }
import ./clock
import ./hall { Seating }
import ./hearsay { Event, Hearsay }
import ./people { Person, Resident }
import ./review { Mention, Origin }
import ./show { Show }
import ./stories { Story }

data Memory { account: Text, hearings: Size = 0 }

type Minds { memories: Map<(Person, Story), Memory> = Map() }

fn Minds.knows(self, resident: Resident, story: Story) -> Bool {
  @memories.has((Person.resident(resident), story))
}

fn Minds.hearings(self, person: Person, story: Story) -> Size {
  @memories.get((person, story))?.hearings else 0
}

// This panics if they don't know the story, so they can't pass it on.
fn Minds.account(self, person: Person, story: Story) -> Text { @memories[(person, story)].account }

fn Minds.live_through(edit self, event: Event) {
  occasion = "{event.spot.whereabouts()} ({clock.format(event.time)})"
  (account, hearings) = match event.source {
    :sight => ("saw it {occasion}", 0)
    :told(teller) =>
      ("heard it {occasion} from {teller.label()}, who {@account(teller, event.story)}", 1)
    :whispered(_) | :joke => panic("the show hasn't started")
  }

  for person in event.audience {
    @memories.get_or_insert((person, event.story), Memory { account }).hearings += hearings
  }
}

fn Minds.whisper(edit self, teller: Resident, listener: Resident, halves: [Story]) {
  story = halves.first_where(half => not @knows(listener, half)) else return
  account = "got it in a whisper from {teller.label}, who {@account(:resident(teller), story)}"
  @memories[(Person.resident(listener), story)] = Memory { account, hearings: 1 }
}

fn neighbors(seating: Seating, resident: Resident) -> List<Resident> {
  here = seating.seat_of(resident)
  Resident.all.filter(other => {
    there = seating.seat_of(other)
    [(0, 1), (0, -1), (1, 0), (-1, 0)].has((there.row - here.row, there.column - here.column))
  })
}

// Returns what the paper should say of each resident.
fn Minds.hear_joke(edit self, seating: Seating, joke: Joke) -> List<Mention> {
  halves = [joke.setup, joke.punchline]
  var groans = Map<Resident, Text>(), first_laughers = List<Resident>()
  for resident in Resident.all {
    person = Person.resident(resident)
    if halves.first_where(half => @hearings(person, half) >= 3) is some(stale) {
      groans[resident] = "having heard about {stale.title} {@hearings(person, stale)} times"
    } else if halves.all(half => @knows(resident, half)) {
      first_laughers.push(resident)
    }

    for half in halves {
      if edit @memories.get((person, half)) is some(memory) { memory.hearings += 1 }
    }
  }

  for teller in first_laughers {
    for listener in neighbors(seating, teller) {
      if not groans.has(listener) { @whisper(teller, listener, halves) }
    }
  }

  Resident.all.map(resident => {
    if groans.get(resident) is some(reason) {
      return Mention { resident, summary: "{resident.label} groaned, {reason}." }
    }

    if not halves.all(half => @knows(resident, half)) {
      return Mention { resident, summary: "{resident.label} didn't get it." }
    }

    timing = if first_laughers.has(resident) { "at once" } else { "once it was explained" }
    origins = halves.map(story => Origin { story, account: @account(:resident(resident), story) })
    Mention { resident, summary: "{resident.label} laughed {timing}.", origins }
  })
}

fn Minds.expect_same_as(self, talk: Hearsay) {
  for person in people.everyone {
    for story in Story.all {
      expect talk.knows(person, story) == @memories.has((person, story))
      expect talk.hearings(person, story) == @hearings(person, story)
    }
  }
}

// Expects every line of the review, and every count, to be right for these jokes after that day.
pub fn expect_show(evening: Show, daytime: Hearsay, seating: Seating, jokes: [Joke]) {
  var minds = Minds {}
  for event in daytime.events { minds.live_through(event) }
  minds.expect_same_as(daytime)

  expect evening.receptions.size == jokes.size
  for at, joke in jokes {
    expect review.mentions(evening, at) == minds.hear_joke(seating, joke)
  }

  minds.expect_same_as(evening.talk)
}
