// What tomorrow's paper says about the show.
import ./clock
import ./hearsay { Event, Hearsay }
import ./people { Person, Resident }
import ./show { Reception, Show }
import ./stories { Story }

pub table stars(points: Int) -> Size {
  130..     => 5
  105..=129 => 4
  75..=104  => 3
  40..=74   => 2
  1..=39    => 1
  else      => 0
}

// Each star begins at its own score, so a better show never gets fewer.
claim every points: Int {
  stars(points) == [1, 40, 75, 105, 130].count(edge => points >= edge)
}

pub table headline(stars: Size) -> Str {
  0    => "YOU DIDN'T HAVE TO BE THERE"
  1    => "VISITOR SPEAKS IN HALL; CHAIRS PRAISED"
  2    => "POCKETS OF MIRTH REPORTED"
  3    => "A GOOD TIME WAS HAD BY MOST"
  4    => "HALL ROOF TO BE INSPECTED AFTER COMEDY NIGHT"
  else => "YOU HAD TO BE THERE"
}

// How one person came to know one half of a joke. It stops at the name of whoever told them.
pub data Origin { story: Story, account: Text }

// What the paper says of how one person took one joke.
pub data Mention { resident: Resident, summary: Text, origins: List<Origin> = [] }

// Someone who didn't laugh at a joke, but through whom a half of it reached someone who did.
pub data GoBetween { person: Person, origins: List<Origin> }

// Reports on the joke at that position in the show.
pub fn mentions(evening: Show, at: Size) -> List<Mention> {
  require at < evening.receptions.size

  claim never panics

  // Every laugher is named, along with how they came to know each half.
  claim every resident: Resident {
    joke = evening.receptions[at].joke
    if evening.receptions[at].of(resident).is_laugh() {
      any mention in result {
        mention.resident == resident
          and mention.origins.size == 2
          and mention.origins[0].story == joke.setup
          and mention.origins[1].story == joke.punchline
      }
    }
  }

  // Each account is that resident's own, and only those who laughed have any.
  claim every mention in result {
    every half in mention.origins {
      evening.receptions[at].of(mention.resident).is_laugh()
        and evening.talk.knows(:resident(mention.resident), half.story)
        and half == origin(evening.talk, :resident(mention.resident), half.story)
    }
  }

  // Nobody is mentioned twice, and no mention has a story twice.
  claim result.map(mention => mention.resident) == Resident.all
  claim every mention in result { has_no_repeats(mention.origins) }

  reception = evening.receptions[at]
  Resident.all.map(resident => mention(evening.talk, reception, resident))
}

spec fn has_no_repeats(origins: [Origin]) -> Bool {
  every later in 0..origins.size {
    every earlier in 0..later { origins[earlier].story != origins[later].story }
  }
}

// A laugh is never put down to a whisper that came during a later joke.
pub proof fn trail_ends_in_time(evening: Show, at: Size, resident: Resident, story: Story) {
  require at < evening.receptions.size
  require evening.receptions[at].of(resident).is_laugh() and evening.receptions[at].joke.has(story)

  claim evening.talk.trail(:resident(resident), story)[0].at < evening.endings[at]
}

fn mention(talk: Hearsay, reception: Reception, resident: Resident) -> Mention {
  proved require if reception.of(resident).is_laugh() {
    reception.joke.is_clear_to(talk, :resident(resident))
  }

  reaction = reception.of(resident)
  summary = match reaction {
    :laughs_first => "{resident.label} laughed at once."
    :laughs_late => "{resident.label} laughed once it was explained."
    :puzzled => "{resident.label} didn't get it."
    :groans(story, hearings) =>
      "{resident.label} groaned, having heard about {story.title} {hearings} times."
  }

  if not reaction.is_laugh() { return Mention { resident, summary } }
  setup = origin(talk, :resident(resident), reception.joke.setup)
  punchline = origin(talk, :resident(resident), reception.joke.punchline)
  Mention { resident, summary, origins: [setup, punchline] }
}

// Returns the rest of the laughers' trails, so that every teller can be looked up under that joke.
pub fn go_betweens(evening: Show, at: Size) -> List<GoBetween> {
  require at < evening.receptions.size

  claim never panics

  // There are no dead ends: whoever is named in an account has one of their own for that story.
  claim every listener: Person, story: Story, teller: Person {
    if has_account(evening.receptions[at], result, listener, story)
        and evening.talk.got_from(listener, story, teller) {
      has_account(evening.receptions[at], result, teller, story)
    }
  }

  // Each account is that person's own.
  claim every go_between in result {
    every half in go_between.origins {
      evening.talk.knows(go_between.person, half.story)
        and half == origin(evening.talk, go_between.person, half.story)
    }
  }

  // A step is only here because another account of that story names its owner.
  claim every teller: Person, story: Story {
    if lists(result, teller, story) {
      any listener: Person {
        has_account(evening.receptions[at], result, listener, story)
          and evening.talk.got_from(listener, story, teller)
      }
    }
  }

  // No step is given twice, whether here or in a laugher's mention.
  claim every later in 0..result.size {
    every earlier in 0..later { result[earlier].person != result[later].person }
  }

  claim every go_between in result {
    not has_laughed(evening.receptions[at], go_between.person)
      and has_no_repeats(go_between.origins)
  }

  (talk, reception) = (evening.talk, evening.receptions[at])
  (setup, punchline) = (reception.joke.setup, reception.joke.punchline)
  laughers = people.everyone.filter(person => has_laughed(reception, person))
  with_setup = talk.carriers(laughers, setup)
  with_punchline = talk.carriers(laughers, punchline)

  var found = List<GoBetween>()
  for done, person in people.everyone {
    invariant every go_between in found { people.everyone[..done].has(go_between.person) }
    invariant every one: Person, story: Story {
      lists(found, one, story)
        == (people.everyone[..done].has(one)
          and not has_laughed(reception, one)
          and (story == setup and with_setup.has(one)
            or story == punchline and with_punchline.has(one)))
    }

    if has_laughed(reception, person) { continue }
    var origins = List<Origin>()
    if with_setup.has(person) { origins.push(origin(talk, person, setup)) }
    if with_punchline.has(person) { origins.push(origin(talk, person, punchline)) }
    if not origins.is_empty() { found.push(GoBetween { person, origins }) }
  }

  // The loop missed nobody, so its invariants now hold of any person, as the claims need.
  prove every one: Person { people.everyone.has(one) }

  // So the trails start from just those who laughed.
  prove every one: Person { laughers.has(one) == has_laughed(reception, one) }

  // Just the carriers of a half have accounts of it, so the claims on `carriers` apply.
  prove every one: Person, story: Story {
    has_account(reception, found, one, story)
      == (story == setup and with_setup.has(one) or story == punchline and with_punchline.has(one))
  }

  // Each origin is one that `lists` sees, so it's a carrier's, who knows the story.
  prove every go_between in found {
    every half in go_between.origins { lists(found, go_between.person, half.story) }
  }

  // `carriers` gives each teller a listener among the carriers. These two steps give that listener
  // an account, for the claim that a step is only here because another account names its owner.
  prove every one in with_setup { has_account(reception, found, one, setup) }
  prove every one in with_punchline { has_account(reception, found, one, punchline) }

  found
}

// Says that this person's step for this story is under the joke, as a laugher's or a go-between's.
spec fn has_account(
  reception: Reception,
  found: [GoBetween],
  person: Person,
  story: Story,
) -> Bool {
  has_laughed(reception, person) and reception.joke.has(story) or lists(found, person, story)
}

spec fn lists(found: [GoBetween], person: Person, story: Story) -> Bool {
  any go_between in found {
    go_between.person == person and any half in go_between.origins { half.story == story }
  }
}

fn has_laughed(reception: Reception, person: Person) -> Bool {
  // The claims on go-betweens use this, so they'd cover fewer laughers if it were wrong.
  claim every resident: Resident {
    if person == :resident(resident) { result == reception.of(resident).is_laugh() }
  }

  claim if person == :comic { not result }

  person is :resident(resident) and reception.of(resident).is_laugh()
}

pub fn GoBetween.summary(self) -> Text {
  "{if @person is :comic { "You" } else { @person.label() }} helped spread the word."
}

pub fn origin(talk: Hearsay, person: Person, story: Story) -> Origin {
  proved require talk.knows(person, story)

  // The account is just the first link of this person's trail for this story, with its day.
  spec first = talk.trail(person, story)[0].at
  claim result.story == story
  claim result.account == describe(talk.events[first], first < talk.dawn)

  link = talk.first_link(person, story)
  Origin { story, account: describe(talk.events[link.at], talk.is_yesterday(link.at)) }
}

fn describe(event: Event, is_yesterday: Bool) -> Text {
  proved require event.source is not :joke

  (day, night) = if is_yesterday { (" yesterday", " last night") } else { ("", "") }
  occasion = "{event.spot.whereabouts()} ({clock.format(event.time)}{day})"
  match event.source {
    :sight => "saw it {occasion}"
    :told(teller) => "heard it {occasion} from {teller.label()}"
    :whispered(teller) => "got it in a whisper{night} from {teller.label()}"
    :joke => panic("nobody learns a story from a joke")
  }
}
