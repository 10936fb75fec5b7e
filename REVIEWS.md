# Reviews
The ticket "The diary gets stuck, and three smaller faults" settled all six of the points that the
two reviews of 2027-01-08 left for the owner. NOTES.md has the rules.

## 2027-01-08, at 76d31b3
No bug found.

### What I tried
All of it was in the built program, on a terminal.
- A bot played 40 games of two days, reading only the screen. From the notebook's counts and seats,
  it worked out each forecast, reaction, whisper, callback and score, and the next morning's counts.
  All agreed with the game. In those games' 4,325 accounts, every trail ran back in time to an
  eyewitness at the right place and day, no step was repeated or needless, and none wrapped.
- The ticket's five cases, and a trail through a groaner and through the comic.
- One story told over and over on both days, up to 59 hearings. A notebook of all 24 stories. Empty
  acts, negative scores, a repeated pair, and last night's pair in reverse.
- Quitting from the dialog at seven, going on with a joke half written, keys under the help page,
  playing again, and shrinking the terminal during a walk and on the paper.
- 3,000 bursts of keys, clicks and pastes, with resizes. Nothing panicked.
- NO_COLOR, no terminal, bad day numbers, and the largest one, after which p starts day 0.

### For the owner to decide
None of these breaks a rule.
- **The diary stays where PgUp left it.** On day 7, play the ticket's short day as far as 10:07am,
  wait until 3:00pm, press PgUp, go to the farm and ask. The comic gains a story, but the diary
  still shows the morning, so the answer isn't seen. PgDn catches up, but neither the key line nor
  the README mentions those keys in the village.
- **Ctrl-C ends the game without asking,** though q asks. Nothing is saved, as the README says, so
  that can lose two days' play.
- **The paper goes back to its top** after ?, or after the terminal has been too small, so a reader
  who is following a trail loses their place.
- **A joke that scores -1** reads "-1 points".

## 2027-01-08, at 63ebcc0
No bug found.

### What I tried
The last review checked the notebook and the papers, so I looked at the village, the stage and the
terminal. All of it was in the built program.
- A bot played 24 games of two days, at 80 by 24 and on a tall terminal that showed the whole diary.
  After each of 4,211 moves, the lit area and the people within earshot fitted the rule for "nearby".
  Each day's diary had twelve mishaps, and each of 575 hunches came true at its minute.
- In 328 asks, the first resident with news answered, and the answer was in view at 80 by 24. In 598
  tellings, the dialog's three columns and the diary's warning agreed with the notebook. Waiting and
  talking took their stated time, or stopped at seven.
- For 239 jokes, each face on stage and the points agreed with the paper, and no line was cut short.
- Ctrl-Z in mid-walk, with a resize before fg. Four signals, after which the terminal was put back,
  and a closed terminal. Sizes from 1 by 1 to 1000 by 500, and 16 colors or none.
- Held keys, the arrows once the diary scrolls, and choosing stories by mouse. After two days of
  day 7, p gave the same seats and first day as starting day 8 afresh.

### For the owner to decide
Neither breaks a rule. The last review's four points still stand.
- **Someone listed as "Within earshot" can miss the answer when the comic asks.** On day 7, press 6,
  wait until 12:42pm, and ask. Flo and Ivor are both listed and lit, but the diary says "Flo tells
  you", and Ivor doesn't learn the story. Outdoors, an answer carries three paces from its teller,
  not from the comic. That fits rule 7, but NOTES.md says only that "bystanders hear the answer", and
  the screen doesn't show beforehand who will. It happened in 23 of the 328 asks.
- **With 16 colors, lanes and crops vanish in the lit area,** where they're yellow on yellow, and
  every wall is red. Try TERM=xterm. People and the signs' colors still show.
