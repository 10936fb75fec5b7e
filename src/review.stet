// What tomorrow's paper says about the show.
import ./clock
import ./hearsay { Event, Hearsay }
import ./people { Person, Resident }
import ./show { Reception, Show }
import ./stories { Story }

pub table stars(points: Int) -> Size {
  130..     => 5
  105..=129 => 4
  75..=104  => 3
  40..=74   => 2
  1..=39    => 1
  else      => 0
}

// Each star begins at its own score, and a better show never gets fewer.
claim every points: Int {
  stars(points) == [1, 40, 75, 105, 130].count(edge => points >= edge)
}

claim every worse: Int, better: Int {
  if worse <= better { stars(worse) <= stars(better) }
}

pub table headline(stars: Size) -> Str {
  0    => "YOU DIDN'T HAVE TO BE THERE"
  1    => "VISITOR SPEAKS IN HALL; CHAIRS PRAISED"
  2    => "POCKETS OF MIRTH REPORTED"
  3    => "A GOOD TIME WAS HAD BY MOST"
  4    => "HALL ROOF TO BE INSPECTED AFTER COMEDY NIGHT"
  else => "YOU HAD TO BE THERE"
}

// How one person came to know one half of a joke.
pub data Origin { story: Story, account: Text }

// What the paper says of how one person took one joke.
pub data Mention { resident: Resident, summary: Text, origins: List<Origin> = [] }

// Reports on the joke at that position in the show.
pub fn mentions(evening: Show, at: Size) -> List<Mention> {
  require at < evening.receptions.size

  // Every laugher is named, along with how they came to know each half.
  claim every resident: Resident {
    joke = evening.receptions[at].joke
    if evening.receptions[at].of(resident).is_laugh() {
      any mention in result {
        mention.resident == resident
          and mention.origins.size == 2
          and mention.origins[0].story == joke.setup
          and mention.origins[1].story == joke.punchline
      }
    }
  }

  reception = evening.receptions[at]
  Resident.all.map(resident => mention(evening.talk, reception, resident))
}

fn mention(talk: Hearsay, reception: Reception, resident: Resident) -> Mention {
  proved require if reception.of(resident).is_laugh() {
    reception.joke.is_clear_to(talk, :resident(resident))
  }

  reaction = reception.of(resident)
  summary = match reaction {
    :laughs_first => "{resident.label} laughed at once."
    :laughs_late => "{resident.label} laughed once it was explained."
    :puzzled => "{resident.label} didn't get it."
    :groans(story, hearings) =>
      "{resident.label} groaned, having heard about {story.title} {hearings} times."
  }

  if not reaction.is_laugh() { return Mention { resident, summary } }
  setup = origin(talk, :resident(resident), reception.joke.setup)
  punchline = origin(talk, :resident(resident), reception.joke.punchline)
  Mention { resident, summary, origins: [setup, punchline] }
}

pub fn origin(talk: Hearsay, person: Person, story: Story) -> Origin {
  proved require talk.knows(person, story)

  steps = talk.trail(person, story).map(link => describe(talk.events[link.at]))
  Origin { story, account: steps.join(", who ") }
}

fn describe(event: Event) -> Text {
  occasion = "{event.spot.whereabouts()} ({clock.format(event.time)})"
  match event.source {
    :sight => "saw it {occasion}"
    :told(teller) => "heard it {occasion} from {teller.label()}"
    :whispered(teller) => "got it in a whisper from {teller.label()}"
    :joke => panic("nobody learns a story from a joke")
  }
}
