// The jokes that the comic has written for tonight.
import ./hearsay { Hearsay }
import ./people { Person }
import ./stories { Story }

pub const max_jokes = 5

pub data Joke { setup: Story, punchline: Story }

pub fn Joke.halves(self) -> [Story; 2] { [@setup, @punchline] }

pub fn Joke.title(self) -> Text { "{@setup.title} + {@punchline.title}" }

pub fn Joke.has(self, story: Story) -> Bool { story == @setup or story == @punchline }

// Two incidents with something in common make a better joke.
pub fn Joke.is_neat(self) -> Bool { @setup.theme == @punchline.theme }

// A callback pairs one of yesterday's mishaps with one of today's.
pub fn Joke.is_callback(self, talk: Hearsay) -> Bool {
  talk.happened_yesterday(@setup) != talk.happened_yesterday(@punchline)
}

pub fn Joke.is_clear_to(self, talk: Hearsay, person: Person) -> Bool {
  talk.knows(person, @setup) and talk.knows(person, @punchline)
}

pub table Refusal  | message: Str {
  unknown_story    | "You can't joke about what you don't know."
  same_story       | "A joke takes two different stories."
  repeated         | "You already have a joke about those two."
  heard_last_night | "They heard that one last night."
  full             | "The act is full. Drop a joke first."
}

pub type Act {
  pub readonly jokes: List<Joke> = [],
  // The jokes that were performed last night.
  pub readonly retired: List<Joke>,
}
  claim @jokes.size <= max_jokes
  claim every joke in @jokes { joke.setup != joke.punchline }

  // A pair of stories makes only one joke, in either order.
  claim every later in 0..@jokes.size {
    every earlier in 0..later { not is_same_pair(@jokes[earlier], @jokes[later]) }
  }

  // Nothing that was performed last night is ever in the act.
  claim every joke in @jokes {
    every stale in @retired { not is_same_pair(stale, joke) }
  }

  claim every method { @retired == old @retired }

spec fn is_same_pair(a: Joke, b: Joke) -> Bool {
  a == b or a.setup == b.punchline and a.punchline == b.setup
}

pub fn Act.new(take retired: List<Joke> = []) -> Act { Act { retired } }

pub fn Act.add(edit self, talk: Hearsay, joke: Joke) {
  claim @jokes == if succeeds { old @jokes + [joke] } else { old @jokes }
  claim succeeds
    == (talk.knows(:comic, joke.setup)
      and talk.knows(:comic, joke.punchline)
      and joke.setup != joke.punchline
      and old @jokes.size < 5
      and every other in old @jokes { not is_same_pair(other, joke) }
      and every stale in @retired { not is_same_pair(stale, joke) })

  if not joke.is_clear_to(talk, :comic) { fail Refusal.unknown_story }
  if joke.setup == joke.punchline { fail Refusal.same_story }
  if has_pair(@jokes, joke) { fail Refusal.repeated }
  if has_pair(@retired, joke) { fail Refusal.heard_last_night }
  if @jokes.size == max_jokes { fail Refusal.full }
  @jokes.push(joke)
}

fn has_pair(jokes: [Joke], joke: Joke) -> Bool {
  jokes.any(other => other.has(joke.setup) and other.has(joke.punchline))
}

pub fn Act.remove(edit self, at: Size) {
  require at < @jokes.size

  claim @jokes == (old @jokes).without(at)

  @jokes.remove(at)
}
