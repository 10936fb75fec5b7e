// Who knows what. There's one record of the comic's whole visit, which only grows, and what a
// person knows, how often they've heard it and who they got it from are all read from that.
import ./clock { Minute }
import ./people { Person }
import ./stories { Story }
import ./village { Spot }

pub type Source =
  | sight
  | told(Person)
  | whispered(Person)
  | joke  // The comic alluded to it on stage.

// A story reached these people, all at once.
pub data Event { story: Story, source: Source, audience: List<Person>, time: Minute, spot: Spot }

pub fn Event.reaches(self, person: Person, story: Story) -> Bool {
  @story == story and @audience.has(person)
}

// Seeing an incident isn't hearing about it.
pub fn Event.is_hearing(self, person: Person, story: Story) -> Bool {
  @source is not :sight and @reaches(person, story)
}

pub fn Event.teller(self) -> Person? {
  match @source {
    :told(teller) | :whispered(teller) => teller
    :sight | :joke => none
  }
}

pub fn Event.involves(self, person: Person) -> Bool { @audience.has(person) or @teller() == person }

pub type Hearsay {
  pub readonly events: List<Event> = [],
  // The position of today's first event. Those before it are yesterday's.
  pub readonly dawn: Size = 0,
} where dawn <= events.size
  // Nobody passes on a story that they don't know, and nobody learns one from a joke.
  claim every at in 0..@events.size { can_follow(@events, at, @events[at]) }

  // Nothing is ever struck from the record.
  claim every method { (old @events).is_prefix_of(@events) }

spec fn knew(events: [Event], before: Int, person: Person, story: Story) -> Bool {
  any at in 0..before { events[at].reaches(person, story) }
}

// Says whether `event` is possible after the first `count` of the events.
pub spec fn can_follow(events: [Event], count: Int, event: Event) -> Bool {
  match event.source {
    :sight => true
    :told(teller) | :whispered(teller) =>
      knew(events, count, teller, event.story) and not event.audience.has(teller)
    :joke => every listener in event.audience { knew(events, count, listener, event.story) }
  }
}

pub fn Hearsay.new() -> Hearsay {
  // With the claims on `record`, this settles what everyone knows, and every count.
  claim every person: Person, story: Story {
    not result.knows(person, story) and result.hearings(person, story) == 0
  }

  Hearsay {}
}

pub fn Hearsay.knows(self, person: Person, story: Story) -> Bool {
  @events.any(event => event.reaches(person, story))
}

// Says whether this person knew the story when the record had only `count` events.
pub spec fn Hearsay.knew_by(self, count: Int, person: Person, story: Story) -> Bool {
  count <= @events.size and knew(@events, count, person, story)
}

// Returns what this person knows, in the order that they learned it.
pub fn Hearsay.stories_of(self, person: Person) -> List<Story> {
  claim every story: Story { result.has(story) == @knows(person, story) }

  var known = List<Story>()
  for event in @events {
    if event.audience.has(person) { known.push_unique(event.story) }
  }

  known
}

pub fn Hearsay.hearings(self, person: Person, story: Story) -> Size {
  @events.count(event => event.is_hearing(person, story))
}

pub fn Hearsay.record(edit self, event: Event) {
  proved require can_follow(@events, @events.size, event)

  claim @events == old @events + [event] and @dawn == old @dawn

  // Its audience learns the story, nobody else learns anything, and nobody forgets.
  claim every person: Person, story: Story {
    @knows(person, story)
      == ((old self).knows(person, story) or story == event.story and event.audience.has(person))
  }

  // Each listener's count for this story goes up by one, and no other count moves.
  claim every person: Person, story: Story {
    is_heard = event.source is not :sight and story == event.story and event.audience.has(person)
    @hearings(person, story) == (old self).hearings(person, story) + if is_heard { 1 } else { 0 }
  }

  @events.push(event)
}

// Everything so far becomes yesterday's.
pub fn Hearsay.pass_night(edit self) {
  claim @events == old @events and @dawn == @events.size

  @dawn = @events.size
}

pub fn Hearsay.is_yesterday(self, at: Size) -> Bool { at < @dawn }

// This is about the mishap itself, whenever anyone came to hear of it.
pub fn Hearsay.happened_yesterday(self, story: Story) -> Bool {
  @events[..@dawn].any(event => event.source is :sight and event.story == story)
}

// A person, and the position of the event from which they first learned a story.
pub data Link { person: Person, at: Size }

// Follows a story from someone who knows it, through each teller, back to an eyewitness.
pub fn Hearsay.trail(self, person: Person, story: Story) -> List<Link> {
  proved require @knows(person, story)

  claim never panics
  claim terminates
  claim result.size > 0 and result[0].person == person
  claim every link in result { @is_first(link, story) }
  claim every link in result { @events[link.at].source is not :joke }
  claim every i in 1..result.size { @events[result[i - 1].at].teller() == result[i].person }
  claim @events[result[result.size - 1].at].source is :sight

  var link = @first_link(person, story), links: List<Link> = [link]
  while @events[link.at].teller() is some(teller) {
    invariant links.last() == link and @is_first(link, story)
    decreases link.at

    link = @first_link(teller, story)
    links.push(link)
  }

  links
}

// Returns everyone who is on the trail of any of these people, which includes themselves.
pub fn Hearsay.carriers(self, persons: [Person], story: Story) -> Set<Person> {
  proved require every person in persons { @knows(person, story) }

  claim never panics
  claim every person in persons { result.has(person) }
  claim every person in result { @knows(person, story) }
  claim every listener in result {
    every teller: Person {
      if @got_from(listener, story, teller) { result.has(teller) }
    }
  }

  claim every teller in result {
    persons.has(teller) or any listener in result { @got_from(listener, story, teller) }
  }

  var found = Set<Person>()
  for person in persons {
    invariant every teller in found {
      persons.has(teller) or any listener in found { @got_from(listener, story, teller) }
    }

    links = @trail(person, story)

    // This puts what `trail` claims in the terms of `got_from`: each person got it from the next.
    prove every i in 1..links.size { @got_from(links[i - 1].person, story, links[i].person) }

    // They got it from nobody else, so adding the whole trail leaves out no teller.
    prove every i in 0..links.size {
      every teller: Person {
        if @got_from(links[i].person, story, teller) {
          i + 1 < links.size and links[i + 1].person == teller
        }
      }
    }

    found.extend(links.map(link => link.person))

    // The whole trail is now in the set, which the next step needs to find each teller's listener.
    prove every i in 0..links.size { found.has(links[i].person) }

    // Everyone after the first told someone in the set, so nobody is there without a reason.
    prove every i in 1..links.size {
      any listener in found { @got_from(listener, story, links[i].person) }
    }
  }

  found
}

// Says that this is the teller from whom the listener first got the story.
pub spec fn Hearsay.got_from(self, listener: Person, story: Story, teller: Person) -> Bool {
  any at in 0..@events.size {
    @events[at].reaches(listener, story)
      and not knew(@events, at, listener, story)
      and @events[at].teller() == teller
  }
}

pub spec fn Hearsay.is_first(self, link: Link, story: Story) -> Bool {
  link.at < @events.size
    and @events[link.at].reaches(link.person, story)
    and not knew(@events, link.at, link.person, story)
}

pub fn Hearsay.first_link(self, person: Person, story: Story) -> Link {
  proved require @knows(person, story)

  claim result.person == person and @is_first(result, story)

  at = @events.find_where(event => event.reaches(person, story)) else panic("they know the story")
  Link { person, at }
}
