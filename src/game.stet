// The state of the interface, and what the player can do to it.
import ./day { Day }
import ./stories { Story }
import ./village { Place }

pub type Screen = village | telling

pub data Game {
  number: u64,
  today: Day,
  screen: Screen = :village,
  // Where the comic is walking to by themselves.
  destination: Place? = none,
  // The selected row of `stories()`.
  cursor: Size = 0,
  // Why the last key did nothing.
  notice: Text = "",
}

pub fn Game.new(number: u64) -> Game { Game { number, today: Day.new(number) } }

pub fn Game.stories(self) -> List<Story> { @today.talk.stories_of(:comic) }

// Takes one pace toward the destination.
pub fn Game.travel(edit self) {
  place = @destination else return
  if village.first_step(@today.comic, place) is some(direction) { @today.walk(direction) }
  if place.has(@today.comic) or @today.is_over() { @destination = none }
}

pub fn Game.ask(edit self) {
  @today.ask() catch refusal { @notice = refusal.message }
}

pub fn Game.offer_stories(edit self) {
  if @stories().is_empty() {
    @notice = day.Refusal.unknown_story.message
  } else if @today.company().is_empty() {
    @notice = day.Refusal.nobody_near.message
  } else {
    @screen = :telling
  }
}

pub fn Game.tell_selected(edit self) {
  @screen = :village
  @today.tell(@stories()[@cursor]) catch refusal { @notice = refusal.message }
}
