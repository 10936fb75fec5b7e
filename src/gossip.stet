// What a resident chooses to talk about.
import ./hearsay { Event, Hearsay }
import ./people { Person, Resident }
import ./stories { Story }

// Returns the stories that this resident would volunteer to these listeners. Residents can't read
// minds, so they'll tell a story to someone who has already had it from everyone else.
pub fn topics(talk: Hearsay, teller: Resident, listeners: [Person]) -> List<Story> {
  claim every story in result { talk.knows(:resident(teller), story) }

  talk.stories_of(:resident(teller)).filter(story => {
    story.victim != teller
      and listeners.any(listener => not have_shared(talk, :resident(teller), listener, story))
  })
}

fn have_shared(talk: Hearsay, a: Person, b: Person, story: Story) -> Bool {
  talk.events.any(event => event.story == story and event.involves(a) and event.involves(b))
}

// Returns the story that this resident gives the comic when asked: the latest that's new to the
// comic. They own up to their own mishap only if they have nothing else.
pub fn answer(talk: Hearsay, teller: Resident) -> Story? {
  claim if result is some(story) {
    talk.knows(:resident(teller), story) and not talk.knows(:comic, story)
  } else {
    every story: Story {
      if talk.knows(:resident(teller), story) { talk.knows(:comic, story) }
    }
  }

  fresh = talk.stories_of(:resident(teller)).filter(story => not talk.knows(:comic, story))
  fresh.last_where(story => story.victim != teller) else fresh.last()
}
