// Steps through the act a beat at a time, so that the player can watch each joke land.
import ./act { Joke }
import ./people { Resident }
import ./show { Reaction, Reception, Show }

pub type Beat = setup | punchline | whispers

pub type Performance {
  pub readonly evening: Show,
  pub readonly jokes: List<Joke>,
  pub readonly at: Size = 0,
  pub readonly beat: Beat = :setup,
} where at < jokes.size
  // Each joke so far has been performed once, in the order that they were written.
  claim @evening.receptions.size == @at + if @beat is :setup { 0 } else { 1 }
  claim every at, reception in @evening.receptions { reception.joke == @jokes[at] }

// Returns none if there's nothing to perform.
pub fn start(take evening: Show, take jokes: List<Joke>) -> Performance? {
  proved require evening.receptions.is_empty()

  claim if result is some(live) {
    identical(live.evening, old evening) and live.jokes == old jokes
  } else {
    (old jokes).is_empty()
  }

  if jokes.is_empty() { none } else { Performance { evening, jokes } }
}

pub fn Performance.joke(self) -> Joke { @jokes[@at] }

// This is none until the punchline.
pub fn Performance.reception(self) -> Reception? { @evening.receptions.get(@at) }

// Late laughers look puzzled until the whispers reach them.
pub fn Performance.visible_reaction(self, resident: Resident) -> Reaction? {
  reaction = (try @reception()).of(resident)
  if reaction is :laughs_late and @beat is :punchline { :puzzled } else { reaction }
}

// Returns false if the act is over.
pub fn Performance.advance(edit self) -> Bool {
  claim if result {
    @is_one_beat_after(old self)
  } else {
    identical(self, old self) and @is_complete()
  }

  reception = @reception() else {
    @evening.perform(@joke())
    @beat = :punchline
    return true
  }

  if @beat is :punchline and not reception.whispers.is_empty() {
    @beat = :whispers
    return true
  }

  if @at + 1 == @jokes.size { return false }
  @at += 1
  @beat = :setup
  true
}

// The act always moves forward, and only a punchline changes the show.
pub spec fn Performance.is_one_beat_after(self, earlier: Performance) -> Bool {
  has_moved_on = @at == earlier.at + 1 or @at == earlier.at and Int(@beat) > Int(earlier.beat)
  has_moved_on
    and @jokes == earlier.jokes
    and if earlier.beat is :setup {
      @evening.is_one_joke_after(earlier.evening, earlier.jokes[earlier.at])
    } else {
      identical(@evening, earlier.evening)
    }
}

pub spec fn Performance.is_complete(self) -> Bool {
  @evening.receptions.map(reception => reception.joke) == @jokes
}
