// Steps through the act a beat at a time, so that the player can watch each joke land.
import ./act { Joke }
import ./people { Resident }
import ./show { Reaction, Reception, Show }

pub type Beat = setup | punchline | whispers

pub type Performance {
  pub readonly evening: Show,
  pub readonly jokes: List<Joke>,
  pub readonly at: Size = 0,
  pub readonly beat: Beat = :setup,
} where at < jokes.size

// Returns none if there's nothing to perform.
pub fn start(take evening: Show, take jokes: List<Joke>) -> Performance? {
  if jokes.is_empty() { none } else { Performance { evening, jokes } }
}

pub fn Performance.joke(self) -> Joke { @jokes[@at] }

// This is none until the punchline.
pub fn Performance.reception(self) -> Reception? { @evening.receptions.get(@at) }

// Late laughers look puzzled until the whispers reach them.
pub fn Performance.visible_reaction(self, resident: Resident) -> Reaction? {
  reaction = (try @reception()).of(resident)
  if reaction is :laughs_late and @beat is :punchline { :puzzled } else { reaction }
}

// Returns false if the act is over.
pub fn Performance.advance(edit self) -> Bool {
  reception = @reception() else {
    @evening.perform(@joke())
    @beat = :punchline
    return true
  }

  if @beat is :punchline and not reception.whispers.is_empty() {
    @beat = :whispers
    return true
  }

  if @at + 1 == @jokes.size { return false }
  @at += 1
  @beat = :setup
  true
}
