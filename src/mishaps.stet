// Chooses what will go wrong today, and when.
import random { Rng }
import ./clock { Minute }
import ./people { Resident }
import ./stories { Story }

pub data Mishap { story: Story, time: Minute }

// No walk in a routine takes longer than this.
const longest_walk = 40

// The comic gets a moment to look around.
const quiet_minutes = 15

// Everyone has one of their two mishaps on the first day. They're returned in order of time.
pub fn plan(edit rng: Rng) -> List<Mishap> {
  claim every mishap in result { mishap.time > clock.morning }
  claim every victim: Resident { result.count(mishap => mishap.story.victim == victim) == 1 }

  Resident.all.map(victim => plan_one(edit rng, victim)).sorted_by(mishap => mishap.time)
}

// Finds a time for each of these stories. They're returned in order of time.
pub fn schedule(edit rng: Rng, due: [Story]) -> List<Mishap> {
  claim every mishap in result { mishap.time > clock.morning }
  claim every story: Story {
    result.count(mishap => mishap.story == story) == due.count(each => each == story)
  }

  due.map(story => schedule_one(edit rng, story)).sorted_by(mishap => mishap.time)
}

fn plan_one(edit rng: Rng, victim: Resident) -> Mishap {
  claim result.story.victim == victim and result.time > clock.morning

  story = rng.choice(Story.all.filter(each => each.victim == victim)) else panic("all have stories")
  schedule_one(edit rng, story)
}

fn schedule_one(edit rng: Rng, story: Story) -> Mishap {
  claim result.story == story and result.time > clock.morning

  victim = story.victim
  stints =
    List.filled_by(victim.routine.size, at => at).filter(at => victim.routine[at] == story.place)
  stint = rng.choice(stints) else panic("a story's place is in its victim's routine")
  earliest = victim.stint_start(stint) + if stint == 0 { quiet_minutes } else { longest_walk }
  end = if stint + 1 < victim.routine.size { victim.stint_start(stint + 1) } else { clock.showtime }
  Mishap { story, time: earliest + rng.below(end - earliest) }
}
