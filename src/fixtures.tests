// Short ways to write the events of a made-up day.
import ./hearsay { Event, Source }
import ./people { Person, Resident }
import ./stories { Story }
import ./village { Place }

// It happens at noon, by the pond.
pub fn event(story: Story, source: Source, audience: List<Person>) -> Event {
  Event { story, source, audience, time: 12 * 60, spot: Place.pond.spots()[0] }
}

pub fn persons(residents: [Resident]) -> List<Person> { residents.map(one => Person.resident(one)) }
