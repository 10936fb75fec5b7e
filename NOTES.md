# Notes

## Open questions about the spec
- **How often is "too often"?** Three hearings before the joke starts. Seeing an incident isn't a hearing.
- **Is a joke a hearing?** Yes, of each half that the listener already knew. A joke only alludes to its stories, so it teaches them to nobody.
- **What if someone gets a joke and is sick of one half?** They groan, and don't whisper. So does someone who is sick of one half and doesn't know the other.
- **How far does a whisper go?** One seat, in any of four directions, and it explains one half. Those who laugh late don't whisper in turn.
- **Does the notebook give away too much?** Its forecast of a joke allows for the earlier jokes, so at seven it's exact. The alternative is to show only the counts, and leave that sum to the player.
- **Should every hunch be listed?** Only the three soonest are, though each turns its sign red. About one day in four has more than three at once.
- **Should the lit area show without color?** With NO_COLOR it doesn't, and a red sign is only bold. The lists beside the map still say who is within earshot and what's coming.

## Rules that must always hold
1. Nobody gets a joke without having seen or been told both of its incidents.
2. Each person's count of hearings is exact: one for each time that they heard the story, and no more.
3. The review can name how every laugher came to know each half, all the way back to an eyewitness.
4. Nobody passes on a story that they don't know, and nobody forgets one.
5. Anyone who has heard either story too often groans. Everyone else who knows both halves laughs first.
6. Only those who laughed first whisper, and only to their neighbors.
7. A mishap is seen, and a story is heard, by whoever is nearby and by nobody else.
8. The comic has exactly the same stories at seven as when they went backstage, and the same jokes.
9. Where the comic was standing when they went backstage makes no difference to anything afterward.

## Other rules
- The day runs from 9:00am to 7:00pm. An action that's refused takes no time, and one that starts before seven still counts in full.
- Each of the twelve residents has one mishap a day, out of two. Routines are the same every day.
- "Nearby" means in the same building, or both outdoors and within about three paces.
- Backstage is nearby nobody, even those in the hall. Routines, mishaps and gossip carry on, but no story is told for the comic's sake, and the map has no comic and no lit area.
- The comic goes backstage by agreeing to wait there, or by pressing Enter at seven, and doesn't come back. Closing the notebook there shows the village, and the call to go backstage again. Waiting with Space is waiting in the village.
- The comic senses a mishap 30 minutes ahead, and learns where a missed one happened, but not what it was.
- Residents don't volunteer their own mishaps, or a story that they've already shared with everyone present. If asked, they tell their latest news first, and own up once they have nothing else to tell.
- If several residents have news, the first in alphabetical order answers.
- Bystanders hear the answer when the comic asks, and it counts as a hearing for them.
- The notebook shows tonight's seats, and every resident's true count for each story that the comic knows. A count of ten or more is a + in the grid, and is given in full on the seating plan.
- While a joke is being written, each seat says how it would land before its own whispers: laughs, groans, half or blank. That allows for the earlier jokes in the act and their whispers, but not for gossip that's still to come.
- A pair of stories makes only one joke, in either order. An act may be short, or empty.
- A whisper explains the setup first, and nobody is whispered a half that they know. Groaners get no whispers.
- Laughers whisper in alphabetical order, so the review credits the first neighbor who could explain a half.
- The review names a spot after the place that it's in or beside. The crops are at the farm, and anywhere else is in the lane or on the grass.
- Someone who is sick of both halves is reported as groaning at the setup.
- The stars begin at 1, 40, 75, 105 and 130 points.
- Playing again starts the day with the next number.
