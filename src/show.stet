// How the audience takes each joke.
import ./act { Joke }
import ./clock
import ./hall { Seating }
import ./hearsay { Event, Hearsay, Source }
import ./people { Person, Resident }
import ./stories { Story }
import ./village { Place }

// After this many hearings, a resident is sick of a story.
pub const too_often = 3

// Says whether someone who has heard a story this often will be sick of it after one more hearing.
pub fn is_next_hearing_too_many(hearings: Size) -> Bool { hearings + 1 >= too_often }

const stage = Place.hall.spots()[0]

pub type Reaction = laughs_first | laughs_late | puzzled | groans(story: Story, hearings: Size)

pub fn Reaction.is_laugh(self) -> Bool {
  // The claims about laughers use this, so they'd cover fewer people if it were wrong.
  claim result == (self is not :puzzled and self is not :groans(_, _))

  self is :laughs_first | :laughs_late
}

pub data Whisper { teller: Resident, listener: Resident, story: Story }

// `reactions` is in the order of `Resident.all`.
pub data Reception {
  joke: Joke,
  is_callback: Bool,
  reactions: List<Reaction>,
  whispers: List<Whisper>,
} where reactions.size == Resident.all.size

pub fn Reception.of(self, resident: Resident) -> Reaction { @reactions[Int(resident)] }

table points_for(reaction: Reaction, is_neat: Bool, is_callback: Bool) -> Int {
  :laughs_first | true  | true  => 4
  :laughs_first | true  | false => 3
  :laughs_first | false | true  => 3
  :laughs_first | false | false => 2
  :laughs_late  | _     | _     => 1
  :puzzled      | _     | _     => 0
  :groans(_, _) | _     | _     => -2
}

pub fn Reception.points(self) -> Int {
  // This is the scoring that the help page promises.
  claim result
    == @reactions.count(reaction => reaction is :laughs_first)
        * (if @joke.setup.theme == @joke.punchline.theme { 3 } else { 2 })
      + (if @is_callback { @reactions.count(reaction => reaction is :laughs_first) } else { 0 })
      + @reactions.count(reaction => reaction is :laughs_late)
      - @reactions.count(reaction => reaction is :groans(_, _)) * 2

  @reactions.sum(reaction => points_for(reaction, @joke.is_neat(), @is_callback))
}

pub type Show {
  pub readonly talk: Hearsay,
  pub readonly seating: Seating,
  pub readonly receptions: List<Reception> = [],
  // How many events the record had at the end of each joke.
  pub readonly endings: ProofOnly<List<Size>> = proof_only([]),
}
  // Each joke has two different halves.
  claim every reception in @receptions { reception.joke.setup != reception.joke.punchline }

  // Nobody has laughed at a joke without having seen or been told both of its incidents. They knew
  // by the end of that joke, and not just from a whisper during a later one.
  claim @endings.size == @receptions.size
  claim every at in 0..@receptions.size { @receptions[at].laughers_knew_by(@talk, @endings[at]) }

pub fn Show.new(take talk: Hearsay, take seating: Seating) -> Show { Show { talk, seating } }

pub fn Show.points(self) -> Int { @receptions.sum(reception => reception.points()) }

pub fn Show.perform(edit self, joke: Joke) {
  require joke.setup != joke.punchline

  claim never panics
  claim @is_one_joke_after(old self, joke)

  reception = deliver(edit @talk, @seating, joke)
  @receptions.push(reception)
  @endings = proof_only(@endings + [@talk.events.size])
}

fn deliver(edit talk: Hearsay, seating: Seating, joke: Joke) -> Reception {
  require joke.setup != joke.punchline

  claim result.joke == joke and result.is_callback == spans_both_days(old talk, joke)
  claim (old talk).events.is_prefix_of(talk.events) and talk.dawn == (old talk).dawn
  claim result.has_right_reactions(old talk, talk)
  claim result.has_right_whisperers(seating)
  claim result.has_needed_whispers(old talk)
  claim explains_by_halves(result.whispers, joke, talk)
  claim records_only(result.whispers, old talk, talk)
  claim result.teaches_only_by_whispers(old talk, talk)
  claim result.is_one_hearing(old talk, talk)
  claim leaves_comic_alone(old talk, talk)

  is_callback = joke.is_callback(talk)
  at_first = first_reactions(talk, joke)
  allude_to(edit talk, joke.setup)
  allude_to(edit talk, joke.punchline)

  // Without this, the claim on the counts needs a long search.
  prove every resident: Resident, story: Story {
    person = Person.resident(resident)
    is_heard = joke.has(story) and (old talk).knows(person, story)
    talk.knows(person, story) == (old talk).knows(person, story)
      and talk.hearings(person, story)
        == (old talk).hearings(person, story) + if is_heard { 1 } else { 0 }
  }

  whispers = whisper_around(edit talk, joke, whispering_pairs(seating, at_first))

  // Without this, the claim on who is whispered to needs a long search.
  prove every whisper in whispers {
    is_whispered(whispers, whisper.listener, whisper.story)
      and not (old talk).knows(:resident(whisper.listener), whisper.story)
      and at_first[Int(whisper.listener)] is :puzzled
  }

  Reception { joke, is_callback, reactions: final_reactions(talk, joke, at_first), whispers }
}

fn first_reactions(talk: Hearsay, joke: Joke) -> List<Reaction> {
  claim result.size == Resident.all.size
  claim every resident: Resident {
    result[Int(resident)] == first_reaction(talk, joke, resident)
  }

  Resident.all.map(resident => first_reaction(talk, joke, resident))
}

fn final_reactions(talk: Hearsay, joke: Joke, at_first: [Reaction]) -> List<Reaction> {
  require at_first.size == Resident.all.size

  claim result.size == Resident.all.size
  claim every resident: Resident {
    reaction = at_first[Int(resident)]
    is_late = reaction is :puzzled and joke.is_clear_to(talk, :resident(resident))
    result[Int(resident)] == if is_late { :laughs_late } else { reaction }
  }

  Resident.all.map(resident => {
    reaction = at_first[Int(resident)]
    if reaction is :puzzled and joke.is_clear_to(talk, :resident(resident)) {
      :laughs_late
    } else {
      reaction
    }
  })
}

// Returns how this resident takes a joke before anyone has whispered.
pub fn first_reaction(talk: Hearsay, joke: Joke, resident: Resident) -> Reaction {
  for story in joke.halves() {
    hearings = talk.hearings(:resident(resident), story)
    if hearings >= too_often { return :groans(story, hearings) }
  }

  if joke.is_clear_to(talk, :resident(resident)) { :laughs_first } else { :puzzled }
}

fn in_the_hall(story: Story, source: Source, take audience: List<Person>) -> Event {
  Event { story, source, audience, time: clock.showtime, spot: stage }
}

// An allusion is lost on those who don't know the story.
fn allude_to(edit talk: Hearsay, story: Story) {
  claim (old talk).events.is_prefix_of(talk.events)
  claim leaves_comic_alone(old talk, talk)
  claim every at in (old talk).events.size..talk.events.size { talk.events[at].source is :joke }
  claim every person: Person, other: Story {
    talk.knows(person, other) == (old talk).knows(person, other)
  }

  claim every resident: Resident, other: Story {
    person = Person.resident(resident)
    is_heard = other == story and talk.knows(person, story)
    talk.hearings(person, other)
      == (old talk).hearings(person, other) + if is_heard { 1 } else { 0 }
  }

  audience = people.everyone.filter(person => person != :comic and talk.knows(person, story))
  talk.record(in_the_hall(story, :joke, audience))
}

// Returns each resident who is laughing, paired with each of their neighbors who is puzzled.
fn whispering_pairs(seating: Seating, reactions: [Reaction]) -> List<(Resident, Resident)> {
  require reactions.size == Resident.all.size

  claim result.all_distinct(pair => pair)
  claim every teller: Resident, listener: Resident {
    result.has((teller, listener))
      == (reactions[Int(teller)] is :laughs_first
        and reactions[Int(listener)] is :puzzled
        and seating.are_neighbors(teller, listener))
  }

  all_pairs().filter(((teller, listener)) => {
    reactions[Int(teller)] is :laughs_first
      and reactions[Int(listener)] is :puzzled
      and seating.are_neighbors(teller, listener)
  })
}

fn all_pairs() -> List<(Resident, Resident)> {
  claim every a: Resident, b: Resident { result.has((a, b)) }
  claim result.all_distinct(pair => pair)

  pairs = Resident.all.flat_map(a => Resident.all.map(b => (a, b)))
  prove every a: Resident, b: Resident {
    Resident.all[Int(a)] == a and Resident.all[Int(b)] == b and pairs.has((a, b))
  }

  pairs
}

// In each pair, the teller has time to explain one half.
fn whisper_around(edit talk: Hearsay, joke: Joke, pairs: [(Resident, Resident)]) -> List<Whisper> {
  proved require pairs.all_distinct(pair => pair)
  proved require every pair in pairs { joke.is_clear_to(talk, :resident(pair.0)) }

  claim every whisper in result {
    pairs.has((whisper.teller, whisper.listener)) and joke.has(whisper.story)
  }

  claim every pair in pairs { is_served(talk, joke, result, pair) }
  claim explains_by_halves(result, joke, talk)
  claim leaves_comic_alone(old talk, talk)
  claim only_adds(old talk, talk, result)
  claim records_only(result, old talk, talk)
  claim (old talk).events.is_prefix_of(talk.events)

  var whispers = List<Whisper>()
  for at, (teller, listener) in pairs {
    invariant every whisper in whispers { pairs[..at].has((whisper.teller, whisper.listener)) }

    // Each pair comes up once, and the setup is explained first.
    invariant explains_by_halves(whispers, joke, talk)
    invariant leaves_comic_alone(old talk, talk)
    invariant only_adds(old talk, talk, whispers)

    story = missing_half(talk, joke, listener) else continue
    talk.record(in_the_hall(story, :whispered(:resident(teller)), [:resident(listener)]))
    whispers.push(Whisper { teller, listener, story })
  }

  whispers
}

fn missing_half(talk: Hearsay, joke: Joke, resident: Resident) -> Story? {
  if not talk.knows(:resident(resident), joke.setup) { return joke.setup }
  if not talk.knows(:resident(resident), joke.punchline) { return joke.punchline }
  none
}

// The rest of this file is only for the claims above.

pub spec fn Reception.laughers_knew_by(self, talk: Hearsay, count: Int) -> Bool {
  every resident: Resident {
    if @of(resident).is_laugh() {
      talk.knew_by(count, :resident(resident), @joke.setup)
        and talk.knew_by(count, :resident(resident), @joke.punchline)
    }
  }
}

// Says that this joke has been performed once, by the rules, and that nothing else has happened.
pub spec fn Show.is_one_joke_after(self, earlier: Show, joke: Joke) -> Bool {
  @seating == earlier.seating
    and earlier.talk.events.is_prefix_of(@talk.events)
    and earlier.receptions.is_prefix_of(@receptions)
    and @receptions.size == earlier.receptions.size + 1
    and @endings == earlier.endings + [@talk.events.size]
    and @talk.dawn == earlier.talk.dawn
    and @latest().joke == joke
    and @latest().is_callback == spans_both_days(earlier.talk, joke)
    and @latest().has_right_reactions(earlier.talk, @talk)
    and @latest().has_right_whisperers(@seating)
    and @latest().has_needed_whispers(earlier.talk)
    and explains_by_halves(@latest().whispers, joke, @talk)
    and @latest().teaches_only_by_whispers(earlier.talk, @talk)
    and @latest().is_one_hearing(earlier.talk, @talk)
    and records_only(@latest().whispers, earlier.talk, @talk)
    and leaves_comic_alone(earlier.talk, @talk)
}

spec fn Show.latest(self) -> Reception {
  require @receptions.size > 0

  @receptions[@receptions.size - 1]
}

// Says that just one of the halves was seen to happen before today.
spec fn spans_both_days(talk: Hearsay, joke: Joke) -> Bool {
  was_seen_before_dawn(talk, joke.setup) != was_seen_before_dawn(talk, joke.punchline)
}

spec fn was_seen_before_dawn(talk: Hearsay, story: Story) -> Bool {
  any at in 0..talk.dawn {
    talk.events[at].source is :sight and talk.events[at].story == story
  }
}

// In these rules, `before` and `after` are the record as this one joke begins and ends.
spec fn Reception.has_right_reactions(self, before: Hearsay, after: Hearsay) -> Bool {
  every resident: Resident {
    person = Person.resident(resident)
    is_sick =
      before.hearings(person, @joke.setup) >= 3 or before.hearings(person, @joke.punchline) >= 3
    knew_both = before.knows(person, @joke.setup) and before.knows(person, @joke.punchline)
    knows_both = after.knows(person, @joke.setup) and after.knows(person, @joke.punchline)
    match @of(resident) {
      :groans(story, hearings) =>
        @joke.has(story) and hearings == before.hearings(person, story) and hearings >= 3
      :laughs_first => not is_sick and knew_both
      :laughs_late => not is_sick and not knew_both and knows_both
      :puzzled => not is_sick and not knows_both
    }
  }
}

spec fn Reception.has_right_whisperers(self, seating: Seating) -> Bool {
  are_from_laughing_neighbors = every whisper in @whispers {
    @of(whisper.teller) is :laughs_first and seating.are_neighbors(whisper.teller, whisper.listener)
  }

  // Anyone who is still puzzled has had a whisper from each neighbor who laughed first.
  are_from_laughing_neighbors and every teller: Resident, listener: Resident {
    if @of(teller) is :laughs_first
        and @of(listener) is :puzzled
        and seating.are_neighbors(teller, listener) {
      @whispers.any(whisper => whisper.teller == teller and whisper.listener == listener)
    }
  }
}

// A whisper gives a half of this joke to someone who lacked it, and never goes to a groaner.
spec fn Reception.has_needed_whispers(self, before: Hearsay) -> Bool {
  every whisper in @whispers {
    @joke.has(whisper.story)
      and not before.knows(:resident(whisper.listener), whisper.story)
      and @of(whisper.listener) is :puzzled | :laughs_late
  }
}

// A laugher explains only one half to each neighbor, and nobody is left with just the punchline.
spec fn explains_by_halves(whispers: [Whisper], joke: Joke, after: Hearsay) -> Bool {
  whispers.all_distinct(whisper => (whisper.teller, whisper.listener))
    and every whisper in whispers { after.knows(:resident(whisper.listener), joke.setup) }
}

// Apart from allusions, the record gains only these whispers, so the review credits the right
// teller.
spec fn records_only(whispers: [Whisper], before: Hearsay, after: Hearsay) -> Bool {
  every at in before.events.size..after.events.size {
    event = after.events[at]
    event.source is :joke or any whisper in whispers { whisper.is_recorded_as(event) }
  }
}

spec fn Whisper.is_recorded_as(self, event: Event) -> Bool {
  event.source == :whispered(:resident(@teller))
    and event.story == @story
    and event.audience.size == 1
    and event.audience[0] == :resident(@listener)
}

// Nothing is forgotten, and nothing is learned but from a whisper.
spec fn Reception.teaches_only_by_whispers(self, before: Hearsay, after: Hearsay) -> Bool {
  every resident: Resident, story: Story {
    after.knows(:resident(resident), story)
      == (before.knows(:resident(resident), story) or is_whispered(@whispers, resident, story))
  }
}

// Whoever ends up knowing a half has heard it exactly once more, from the stage or in a whisper.
spec fn Reception.is_one_hearing(self, before: Hearsay, after: Hearsay) -> Bool {
  every resident: Resident, story: Story {
    person = Person.resident(resident)
    is_heard = @joke.has(story) and after.knows(person, story)
    after.hearings(person, story) == before.hearings(person, story) + if is_heard { 1 } else { 0 }
  }
}

spec fn leaves_comic_alone(before: Hearsay, after: Hearsay) -> Bool {
  every story: Story {
    after.knows(:comic, story) == before.knows(:comic, story)
      and after.hearings(:comic, story) == before.hearings(:comic, story)
  }
}

spec fn is_whispered(whispers: [Whisper], listener: Resident, story: Story) -> Bool {
  whispers.any(whisper => whisper.listener == listener and whisper.story == story)
}

spec fn is_served(
  talk: Hearsay,
  joke: Joke,
  whispers: [Whisper],
  pair: (Resident, Resident),
) -> Bool {
  joke.is_clear_to(talk, :resident(pair.1))
    or whispers.any(whisper => whisper.teller == pair.0 and whisper.listener == pair.1)
}

// Says that each whisper gave its listener a first hearing, and that nothing else has changed.
spec fn only_adds(before: Hearsay, after: Hearsay, whispers: [Whisper]) -> Bool {
  every resident: Resident, story: Story {
    person = Person.resident(resident)
    if is_whispered(whispers, resident, story) {
      not before.knows(person, story)
        and after.knows(person, story)
        and after.hearings(person, story) == before.hearings(person, story) + 1
    } else {
      after.knows(person, story) == before.knows(person, story)
        and after.hearings(person, story) == before.hearings(person, story)
    }
  }
}
