// Today's events in words, as the comic experienced them.
import ./clock { Minute }
import ./hearsay { Event, Hearsay }
import ./people { Person }
import ./show
import ./stories

pub type Tone = discovery | ordinary | missed

pub data Entry { time: Minute, tone: Tone, text: Text }

pub fn entries(talk: Hearsay) -> List<Entry> {
  var written = List<Entry>()
  for at in talk.dawn..talk.events.size {
    event = talk.events[at]
    (tone, text) = narrate(talk.events[..at], event) else continue
    written.push(Entry { time: event.time, tone, text })
  }

  written
}

// Returns none for talk that was out of earshot.
fn narrate(earlier: [Event], event: Event) -> (Tone, Text)? {
  what_happened = stories.what_happened(event.story)
  teller = event.teller() else {
    if event.involves(:comic) { return (:discovery, "You were there! {what_happened}") }
    return (:missed, "A commotion {event.spot.whereabouts()}. Someone must have seen it.")
  }

  if not event.involves(:comic) { return none }
  listeners = names(event.audience)
  if teller is :comic {
    return (:ordinary, "You tell {listeners} about {event.story.title}.{response(earlier, event)}")
  }

  if earlier.any(other => other.reaches(:comic, event.story)) {
    (:ordinary, "{teller.label()} tells {listeners} about {event.story.title}.")
  } else {
    (:discovery, "{teller.label()} tells {listeners}: {what_happened}")
  }
}

// Warns of anyone who has now had enough of the story.
fn response(earlier: [Event], event: Event) -> Text {
  weary = event.audience.filter(person => {
    hearings = earlier.count(other => other.is_hearing(person, event.story))
    show.is_next_hearing_too_many(hearings)
  })

  if weary.is_empty() { "" } else { " {names(weary)} can't stand it any more." }
}

fn names(persons: [Person]) -> Text {
  var text = ""
  for at, person in persons {
    if at > 0 {
      text.add(if at == persons.size - 1 { " and " } else { ", " })
    }

    text.add(person.label())
  }

  text
}
