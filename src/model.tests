// A plain version of the rules, to compare the game with. The game reads everything back from one
// record. Here each person has a memory of their own, which is brought up to date as things happen.
import ./act { Joke }
import ./clock
import ./hall { Seating }
import ./hearsay { Event, Hearsay }
import ./people { Person, Resident }
import ./review { GoBetween, Mention, Origin }
import ./show { Show }
import ./stories { Story }

// `tomorrow` is the account as it will read after a night's sleep.
data Memory { account: Text, tomorrow: Text, teller: Person? = none, hearings: Size = 0 }

pub type Minds {
  memories: Map<(Person, Story), Memory> = Map(),
  todays_mishaps: List<Story> = [],
  // How many of the record's events they have lived through.
  events_lived: Size = 0,
}

pub fn Minds.new() -> Minds { Minds {} }

fn Minds.knows(self, resident: Resident, story: Story) -> Bool {
  @memories.has((Person.resident(resident), story))
}

fn Minds.hearings(self, person: Person, story: Story) -> Size {
  @memories.get((person, story))?.hearings else 0
}

fn Minds.account(self, person: Person, story: Story) -> Text { @memories[(person, story)].account }

// Returns the memory of someone who first hears the story from this teller. This fails if the
// teller doesn't know it.
fn Minds.pass_on(self, teller: Person, story: Story, how: Str, how_tomorrow: Str) -> Memory {
  expect @memories.has((teller, story))
  Memory {
    account: "{how} from {teller.label()}",
    tomorrow: "{how_tomorrow} from {teller.label()}",
    teller,
  }
}

fn Minds.live_through(edit self, event: Event) {
  occasion = "{event.spot.whereabouts()} ({clock.format(event.time)}"
  (memory, hearings) = match event.source {
    :sight =>
      (Memory { account: "saw it {occasion})", tomorrow: "saw it {occasion} yesterday)" }, 0)
    :told(teller) =>
      (@pass_on(teller, event.story, "heard it {occasion})", "heard it {occasion} yesterday)"), 1)
    :whispered(_) | :joke => panic("the show hasn't started")
  }

  if event.source is :sight { @todays_mishaps.push(event.story) }
  for person in event.audience {
    @memories.get_or_insert((person, event.story), memory).hearings += hearings
  }
}

fn Minds.whisper(edit self, teller: Resident, listener: Resident, halves: [Story]) {
  story = halves.first_where(half => not @knows(listener, half)) else return
  memory =
    @pass_on(:resident(teller), story, "got it in a whisper", "got it in a whisper last night")
  @memories[(Person.resident(listener), story)] = Memory { ..memory, hearings: 1 }
}

// Expects the morning's record to have just the stories and the counts that they went to bed with.
pub fn Minds.expect_morning(edit self, talk: Hearsay) {
  for _, edit memory in @memories { memory.account = memory.tomorrow }
  @todays_mishaps.clear()
  @expect_same_as(talk)
}

fn neighbors(seating: Seating, resident: Resident) -> List<Resident> {
  here = seating.seat_of(resident)
  Resident.all.filter(other => {
    there = seating.seat_of(other)
    [(0, 1), (0, -1), (1, 0), (-1, 0)].has((there.row - here.row, there.column - here.column))
  })
}

// Returns what the paper should say of each resident.
fn Minds.hear_joke(edit self, seating: Seating, joke: Joke) -> List<Mention> {
  halves = [joke.setup, joke.punchline]
  var groans = Map<Resident, Text>(), first_laughers = List<Resident>()
  for resident in Resident.all {
    person = Person.resident(resident)
    if halves.first_where(half => @hearings(person, half) >= 3) is some(stale) {
      groans[resident] = "having heard about {stale.title} {@hearings(person, stale)} times"
    } else if halves.all(half => @knows(resident, half)) {
      first_laughers.push(resident)
    }

    for half in halves {
      if edit @memories.get((person, half)) is some(memory) { memory.hearings += 1 }
    }
  }

  for teller in first_laughers {
    for listener in neighbors(seating, teller) {
      if not groans.has(listener) { @whisper(teller, listener, halves) }
    }
  }

  Resident.all.map(resident => {
    if groans.get(resident) is some(reason) {
      return Mention { resident, summary: "{resident.label} groaned, {reason}." }
    }

    if not halves.all(half => @knows(resident, half)) {
      return Mention { resident, summary: "{resident.label} didn't get it." }
    }

    timing = if first_laughers.has(resident) { "at once" } else { "once it was explained" }
    origins = halves.map(story => Origin { story, account: @account(:resident(resident), story) })
    Mention { resident, summary: "{resident.label} laughed {timing}.", origins }
  })
}

// Looks up each name in the laughers' accounts, as a reader would, and returns those that the paper
// has to add.
fn Minds.go_betweens(self, joke: Joke, mentions: [Mention]) -> List<GoBetween> {
  var printed = List<(Person, Story)>()
  for mention in mentions {
    for half in mention.origins { printed.push((:resident(mention.resident), half.story)) }
  }

  laughers_steps = printed.size
  var next = 0
  while next < printed.size {
    (person, story) = printed[next]
    if @memories[(person, story)].teller is some(teller) { printed.push_unique((teller, story)) }
    next += 1
  }

  added = printed[laughers_steps..]
  people.everyone.filter(person => added.any(step => step.0 == person)).map(person => {
    halves = [joke.setup, joke.punchline].filter(story => added.has((person, story)))
    origins = halves.map(story => Origin { story, account: @account(person, story) })
    GoBetween { person, origins }
  })
}

fn Minds.expect_same_as(self, talk: Hearsay) {
  for person in people.everyone {
    for story in Story.all {
      expect talk.knows(person, story) == @memories.has((person, story))
      expect talk.hearings(person, story) == @hearings(person, story)
    }
  }
}

fn Minds.score(self, joke: Joke, mentions: [Mention]) -> Int {
  var first_laugh = 2
  if joke.setup.theme == joke.punchline.theme { first_laugh += 1 }
  if @todays_mishaps.count(story => joke.has(story)) == 1 { first_laugh += 1 }
  first_laugh * mentions.count(each => each.summary.contains("laughed at once"))
    + mentions.count(each => each.summary.contains("once it was explained"))
    - 2 * mentions.count(each => each.summary.contains("groaned"))
}

// Expects every line of the review, every count and the score to be right for these jokes after
// that day.
pub fn Minds.expect_show(
  edit self,
  evening: Show,
  daytime: Hearsay,
  seating: Seating,
  jokes: [Joke],
) {
  for event in daytime.events[@events_lived..] { @live_through(event) }
  @expect_same_as(daytime)

  expect evening.receptions.size == jokes.size
  var points = 0
  for at, joke in jokes {
    mentions = @hear_joke(seating, joke)
    expect review.mentions(evening, at) == mentions
    expect review.go_betweens(evening, at) == @go_betweens(joke, mentions)
    points += @score(joke, mentions)
  }

  expect evening.points() == points
  @expect_same_as(evening.talk)
  @events_lived = evening.talk.events.size
}
