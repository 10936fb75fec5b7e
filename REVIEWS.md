# Reviews

## 2027-01-08, at 76d31b3
No bug found.

### What I tried
All of it was in the built program, on a terminal.
- A bot played 40 games of two days, reading only the screen. From the notebook's counts and seats,
  it worked out each forecast, reaction, whisper, callback and score, and the next morning's counts.
  All agreed with the game. In those games' 4,325 accounts, every trail ran back in time to an
  eyewitness at the right place and day, no step was repeated or needless, and none wrapped.
- The ticket's five cases, and a trail through a groaner and through the comic.
- One story told over and over on both days, up to 59 hearings. A notebook of all 24 stories. Empty
  acts, negative scores, a repeated pair, and last night's pair in reverse.
- Quitting from the dialog at seven, going on with a joke half written, keys under the help page,
  playing again, and shrinking the terminal during a walk and on the paper.
- 3,000 bursts of keys, clicks and pastes, with resizes. Nothing panicked.
- NO_COLOR, no terminal, bad day numbers, and the largest one, after which p starts day 0.

### For the owner to decide
None of these breaks a rule.
- **The diary stays where PgUp left it.** On day 7, play the ticket's short day as far as 10:07am,
  wait until 3:00pm, press PgUp, go to the farm and ask. The comic gains a story, but the diary
  still shows the morning, so the answer isn't seen. PgDn catches up, but neither the key line nor
  the README mentions those keys in the village.
- **Ctrl-C ends the game without asking,** though q asks. Nothing is saved, as the README says, so
  that can lose two days' play.
- **The paper goes back to its top** after ?, or after the terminal has been too small, so a reader
  who is following a trail loses their place.
- **A joke that scores -1** reads "-1 points".
