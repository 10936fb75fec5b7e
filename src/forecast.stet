// How a joke that's being written would go down, before anyone has whispered.
import ./act { Joke }
import ./hall { Seating }
import ./hearsay { Hearsay }
import ./people { Resident }
import ./show { Show }

pub type Outlook = laughs | groans | half | blank

// Returns an outlook for each of `Resident.all`. The earlier jokes wear stories out, and their
// whispers spread them, so those are rehearsed first, on a copy of the record.
pub fn outlooks(talk: Hearsay, seating: Seating, earlier: [Joke], joke: Joke) -> List<Outlook> {
  var rehearsal = Show.new(talk, seating)
  for other in earlier { rehearsal.perform(other) }
  Resident.all.map(resident => outlook(rehearsal.talk, joke, resident))
}

fn outlook(talk: Hearsay, joke: Joke, resident: Resident) -> Outlook {
  match show.first_reaction(talk, joke, resident) {
    :laughs_first => :laughs
    :groans(_, _) => :groans
    :puzzled if joke.halves().any(half => talk.knows(:resident(resident), half)) => :half
    :puzzled => :blank
    :laughs_late => panic("nobody has whispered yet")
  }
}
