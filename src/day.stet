// One day in the village. Time passes only when the comic does something.
import random { Rng }
import ./clock { Minute }
import ./gossip
import ./hearsay { Event, Hearsay }
import ./mishaps { Mishap }
import ./people { Person, Resident }
import ./stories { Story }
import ./village { Direction, Spot }

// The comic senses a mishap this many minutes ahead.
const hunch_minutes = 30

// How long it takes the comic to hear a story out, or to tell one.
const talk_minutes = 10

pub table Refusal | message: Str {
  too_late        | "There's no time for that. You're on!"
  nobody_near     | "There's nobody within earshot."
  nothing_new     | "Nobody here knows anything that you don't."
  unknown_story   | "You need a story to tell. Go and find one."
}

type Walker { spot: Spot, route: Deque<Spot> }

pub type Day {
  pub readonly now: Minute,
  // This is none once the comic is backstage, which is nowhere in the village, not even the hall.
  pub readonly comic: Spot?,
  pub readonly talk: Hearsay,
  walkers: Map<Resident, Walker>,
  planned: List<Mishap>,
  rng: Rng,
}
  // Whatever the comic does, each planned mishap is recorded once, when its time comes.
  claim every pub method { @keeps_to_plan(old self) }

  // Each new event came through `record`, so no other method of Hearsay can add to a count.
  claim every pub method {
    (old @talk.events).is_prefix_of(@talk.events)
      and @talk.events.size == old @talk.events.size + Hearsay.record.calls.size
  }

  // However the time passes, each resident gossips at most once a minute.
  claim every pub method except [ask, tell] { @carries_on_from(old self, skipped: 0) }

  // Whatever happens today is recorded as today's.
  claim every pub method { @talk.dawn == old @talk.dawn }

  // The comic doesn't come back from backstage.
  claim every pub method {
    if old @comic is none { @comic is none }
  }

pub fn Day.new(seed: u64) -> Day {
  claim result.talk.events.is_empty()
  claim every victim: Resident {
    result.planned.count(mishap => mishap.story.victim == victim and mishap.time > result.now) == 1
  }

  var rng = random.new(seed)
  planned = mishaps.plan(edit rng)
  start_morning(Hearsay.new(), planned, rng)
}

// The village wakes with the record that last night's show left, and has the rest of its mishaps.
pub fn Day.second(take rng: Rng, take talk: Hearsay) -> Day {
  claim result.now == clock.morning
  claim result.talk.events == (old talk).events and result.talk.dawn == (old talk).events.size
  claim result.has_the_rest_to_come()

  talk.pass_night()
  planned = mishaps.schedule(edit rng, yet_to_happen(talk))
  start_morning(talk, planned, rng)
}

fn yet_to_happen(talk: Hearsay) -> List<Story> {
  claim every story: Story {
    result.count(each => each == story) == if talk.happened_yesterday(story) { 0 } else { 1 }
  }

  rest = Story.all.filter(story => not talk.happened_yesterday(story))
  prove rest.all_distinct(story => story)
  prove every story: Story { rest.has(story) == not talk.happened_yesterday(story) }
  rest
}

fn start_morning(take talk: Hearsay, take planned: List<Mishap>, take rng: Rng) -> Day {
  walkers = Map.of(Resident.all, resident => {
    (resident, Walker { spot: resident.spot_at(resident.routine[0]), route: Deque() })
  })

  Day { now: clock.morning, comic: Spot { x: 13, y: 10 }, talk, walkers, planned, rng }
}

pub fn Day.spot_of(self, resident: Resident) -> Spot { @walkers[resident].spot }

pub fn Day.residents_near(self, spot: Spot) -> List<Resident> {
  Resident.all.filter(resident => village.is_nearby(spot, @spot_of(resident)))
}

pub fn Day.company(self) -> List<Resident> {
  claim every resident: Resident { result.has(resident) == @is_with_comic(resident) }

  if @comic is some(spot) { @residents_near(spot) } else { [] }
}

pub fn Day.position(self, person: Person) -> Spot? {
  match person {
    :comic => @comic
    :resident(resident) => @spot_of(resident)
  }
}

pub fn Day.is_near(self, person: Person, spot: Spot) -> Bool {
  @position(person) is some(theirs) and village.is_nearby(spot, theirs)
}

fn Day.people_near(self, spot: Spot) -> List<Person> {
  claim if @comic is none { not result.has(:comic) }
  claim every person: Person { result.has(person) == @is_near(person, spot) }

  people.everyone.filter(person => @is_near(person, spot))
}

// Returns the mishaps that the comic can feel coming, the soonest first.
pub fn Day.hunches(self) -> List<Mishap> {
  @planned.filter(mishap => @now < mishap.time <= @now + hunch_minutes)
}

pub fn Day.is_over(self) -> Bool { @now == clock.showtime }

// A pace takes a minute. Bumping into something takes no time.
pub fn Day.walk(edit self, direction: Direction) {
  claim @has_right_audiences(old @talk.events.size)
  claim if old @comic is some(from)
      and old @now < clock.showtime
      and from.moved(direction).terrain().is_walkable {
    @comic == from.moved(direction) and @now == old @now + 1
  } else {
    identical(self, old self)
  }

  here = @comic else return
  next = here.moved(direction)
  if @is_over() or not next.terrain().is_walkable { return }
  @comic = next
  @pass_minute()
}

// Asks around for a story that's new to the comic.
pub fn Day.ask(edit self) {
  claim if fails { identical(self, old self) }
  claim succeeds
    == (old @now < clock.showtime and any resident: Resident, story: Story {
      (old self).is_with_comic(resident) and (old self).is_news(resident, story)
    })

  // One resident answers, once. Whatever else is recorded happens in the minutes that follow.
  claim if succeeds {
    @next_event(old self) is some(event)
      and event.source is :told(:resident(resident))
      and (old self).is_with_comic(resident)
      and (old self).is_news(resident, event.story)
      and (old self).is_telling(event, :resident(resident))
      and @carries_on_from(old self, skipped: 1)
  }

  if @is_over() { fail Refusal.too_late }
  company = @company()
  if company.is_empty() { fail Refusal.nobody_near }
  for resident in company {
    story = gossip.answer(@talk, resident) else continue
    @speak(:resident(resident), story)
    return @wait(talk_minutes)
  }

  fail Refusal.nothing_new
}

pub fn Day.tell(edit self, story: Story) {
  claim if fails { identical(self, old self) }
  claim succeeds
    == (old @now < clock.showtime
      and (old @talk).knows(:comic, story)
      and any resident: Resident { (old self).is_with_comic(resident) })

  // The story is told once. Whatever else is recorded happens in the minutes that follow.
  claim if succeeds {
    @next_event(old self) is some(event)
      and event.story == story
      and (old self).is_telling(event, :comic)
      and @carries_on_from(old self, skipped: 1)
  }

  if @is_over() { fail Refusal.too_late }
  if not @talk.knows(:comic, story) { fail Refusal.unknown_story }
  if @company().is_empty() { fail Refusal.nobody_near }
  @speak(:comic, story)
  @wait(talk_minutes)
}

fn Day.listeners(self, teller: Person, spot: Spot) -> List<Person> {
  @people_near(spot).filter(person => person != teller)
}

// There are no private words in a village: everyone nearby hears.
fn Day.speak(edit self, teller: Person, story: Story) {
  proved require @talk.knows(teller, story)

  claim @is_one_event_after(old self)
  claim @next_event(old self) is some(event) and event.story == story and @is_telling(event, teller)

  spot = @position(teller) else panic("nobody tells a story from backstage")
  audience = @listeners(teller, spot)
  @talk.record(Event { story, source: :told(teller), audience, time: @now, spot })
}

pub fn Day.wait(edit self, minutes: Size) {
  claim @now == min(old @now + minutes, clock.showtime)
  claim if @comic is none { @comic_knows_same_as(old self) }

  for _ in 0..minutes { @pass_minute() }
}

// The comic leaves the village for good, and it carries on without them until the show.
pub fn Day.go_backstage(edit self) {
  @comic = none
  @wait(clock.showtime - @now)
}

// The day ends the same way wherever the comic left from. This is here only for its claim.
pub fn last_spot_is_ignored(take today: Day, elsewhere: Spot) -> ProofOnly<Bool> {
  claim result

  var moved = Day { ..today, comic: elsewhere }
  today.go_backstage()
  moved.go_backstage()
  proof_only(identical(today, moved))
}

pub fn Day.pass_minute(edit self) {
  claim @now == min(old @now + 1, clock.showtime)
  claim @has_right_audiences(old @talk.events.size)
  claim every teller: Person { @tellings_by(teller) <= (old self).tellings_by(teller) + 1 }
  claim if @comic is none { @comic_knows_same_as(old self) }

  if @is_over() { return }
  @now += 1
  @follow_routines()
  due = @planned.filter(mishap => mishap.time == @now)
  prove every story: Story {
    @times_due(story) == (old self).times_due(story) + due.count(mishap => mishap.story == story)
  } by {
    // What is due by now is what was due a minute ago, and what is due this very minute.
    falls_due_once(@planned, @now, story)
  }

  @befall_all(due)
  @chat_around()

  // Without this, the claims on the new events need a long search.
  prove every at in old @talk.events.size..@talk.events.size {
    event = @talk.events[at]
    event.time == @now
      and event.teller() != :comic
      and (@comic is not none or not event.audience.has(:comic))
  }
}

fn Day.befall_all(edit self, due: [Mishap]) {
  claim @stands_still_since(old self) and @has_right_audiences(old @talk.events.size)
  claim every teller: Person { @tellings_by(teller) == (old self).tellings_by(teller) }
  claim every story: Story {
    @sightings(story) == (old self).sightings(story) + due.count(mishap => mishap.story == story)
  }

  for at, mishap in due {
    invariant every story: Story {
      @sightings(story)
        == (old self).sightings(story) + due[..at].count(each => each.story == story)
    }

    @befall(mishap)
  }
}

fn Day.chat_around(edit self) {
  claim @stands_still_since(old self) and @has_right_audiences(old @talk.events.size)
  claim every teller: Person { @tellings_by(teller) <= (old self).tellings_by(teller) + 1 }
  claim every story: Story { @sightings(story) == (old self).sightings(story) }

  for at, resident in Resident.all {
    invariant every teller: Person {
      has_had_turn = teller is :resident(other) and Int(other) < at
      @tellings_by(teller) <= (old self).tellings_by(teller) + if has_had_turn { 1 } else { 0 }
    }

    if @rng.below(resident.gossip_minutes) == 0 { @chat(resident) }
  }
}

fn Day.chat(edit self, resident: Resident) {
  claim if @next_event(old self) is some(event) {
    @is_one_event_after(old self) and @is_telling(event, :resident(resident))
  } else {
    @stands_still_since(old self)
  }

  topics = gossip.topics(@talk, resident, @listeners(:resident(resident), @spot_of(resident)))
  if @rng.choice(topics) is some(story) { @speak(:resident(resident), story) }
}

fn Day.befall(edit self, mishap: Mishap) {
  claim @is_one_event_after(old self)
  claim @next_event(old self) is some(event) and event.story == mishap.story and @is_sighting(event)

  spot = @spot_of(mishap.story.victim)
  audience = @people_near(spot)
  @talk.record(Event { story: mishap.story, source: :sight, audience, time: @now, spot })
}

fn Day.follow_routines(edit self) {
  for resident in Resident.all {
    edit walker = @walkers[resident]
    for stint, place in resident.routine {
      if resident.stint_start(stint) != @now { continue }
      goal = resident.spot_at(place)
      walker.route = village.route(walker.spot, spot => spot == goal)
    }

    if walker.route.pop_front() is some(next) { walker.spot = next }
  }
}

// The rest of this file is only for the claims above.

// Says that nobody has moved and no time has passed, though the record may have grown.
spec fn Day.stands_still_since(self, earlier: Day) -> Bool {
  earlier.talk.events.is_prefix_of(@talk.events)
    and @now == earlier.now
    and @comic == earlier.comic
    and identical(@walkers, earlier.walkers)
}

spec fn Day.is_one_event_after(self, earlier: Day) -> Bool {
  @stands_still_since(earlier) and @talk.events.size == earlier.talk.events.size + 1
}

// Returns the first event that has been recorded since then.
spec fn Day.next_event(self, earlier: Day) -> Event? { @talk.events.get(earlier.talk.events.size) }

// Says that the teller told it now, where they stand, to everyone else nearby and to nobody more.
spec fn Day.is_telling(self, event: Event, teller: Person) -> Bool {
  event.source == :told(teller)
    and event.time == @now
    and event.spot == @position(teller)
    and every person: Person {
      event.audience.has(person) == (person != teller and @is_near(person, event.spot))
    }
}

// Says that it befell its victim now, where they stand, in front of just those who are nearby.
spec fn Day.is_sighting(self, event: Event) -> Bool {
  event.source is :sight
    and event.time == @now
    and event.spot == @spot_of(event.story.victim)
    and every person: Person { event.audience.has(person) == @is_near(person, event.spot) }
}

// Says that the record has only grown. After the first `skipped` of the new events, each is from a
// later minute, and isn't the comic's doing, and nobody tells more stories than there are minutes.
spec fn Day.carries_on_from(self, earlier: Day, skipped: Size) -> Bool {
  earlier.now <= @now
    and earlier.talk.events.is_prefix_of(@talk.events)
    and every at in earlier.talk.events.size + skipped..@talk.events.size {
      earlier.now < @talk.events[at].time <= @now and @talk.events[at].teller() != :comic
    }
    and every teller: Person {
      @tellings_by(teller) - earlier.tellings_by(teller) <= skipped + @now - earlier.now
    }
}

// Says that each event from this position on is a mishap or a resident's gossip, here and now.
spec fn Day.has_right_audiences(self, from: Size) -> Bool {
  every at in from..@talk.events.size {
    event = @talk.events[at]
    if event.source is :told(teller) {
      teller != :comic and @is_telling(event, teller)
    } else {
      @is_sighting(event)
    }
  }
}

spec fn Day.keeps_to_plan(self, earlier: Day) -> Bool {
  @planned == earlier.planned and every story: Story {
    @sightings(story) - earlier.sightings(story) == @times_due(story) - earlier.times_due(story)
  }
}

// Says that each mishap that hasn't happened is still to come, once, and that no other is.
pub spec fn Day.has_the_rest_to_come(self) -> Bool {
  every story: Story {
    @planned.count(mishap => mishap.story == story and mishap.time > @now)
      == if @sightings(story) == 0 { 1 } else { 0 }
  }
}

spec fn Day.sightings(self, story: Story) -> Int {
  @talk.events.count(event => event.source is :sight and event.story == story)
}

spec fn Day.times_due(self, story: Story) -> Int {
  @planned.count(mishap => mishap.story == story and mishap.time <= @now)
}

spec fn Day.tellings_by(self, teller: Person) -> Int {
  @talk.events.count(event => event.source == :told(teller))
}

spec fn Day.is_with_comic(self, resident: Resident) -> Bool {
  @comic is some(spot) and village.is_nearby(spot, @spot_of(resident))
}

spec fn Day.is_news(self, resident: Resident, story: Story) -> Bool {
  @talk.knows(:resident(resident), story) and not @talk.knows(:comic, story)
}

spec fn Day.comic_knows_same_as(self, earlier: Day) -> Bool {
  every story: Story {
    @talk.knows(:comic, story) == earlier.talk.knows(:comic, story)
  }
}

proof fn falls_due_once(planned: [Mishap], now: Int, story: Story) {
  claim planned.count(mishap => mishap.story == story and mishap.time <= now)
    == planned.count(mishap => mishap.story == story and mishap.time <= now - 1)
      + planned.filter(mishap => mishap.time == now).count(mishap => mishap.story == story)

  if planned.size > 0 { falls_due_once(planned[..planned.size - 1], now, story) }
}
