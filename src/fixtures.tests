// Short ways to write the events of a made-up day, and to get about in a real one.
import ./day { Day }
import ./hearsay { Event, Source }
import ./people { Person, Resident }
import ./stories { Story }
import ./village { Place, Spot }

// It happens at noon, by the pond.
pub fn event(story: Story, source: Source, audience: List<Person>) -> Event {
  Event { story, source, audience, time: 12 * 60, spot: Place.pond.spots()[0] }
}

pub fn persons(residents: [Resident]) -> List<Person> { residents.map(one => Person.resident(one)) }

pub fn where_comic_is(today: Day) -> Spot { today.comic else panic("the comic is in the village") }

// Takes a pace toward the nearest of these spots, or waits a minute if there's nowhere to go.
pub fn step_toward(edit today: Day, goals: [Spot]) {
  if goals.is_empty() { return today.wait(1) }
  way = village.first_step(where_comic_is(today), spot => goals.has(spot)) else return today.wait(1)
  today.walk(way)
}
