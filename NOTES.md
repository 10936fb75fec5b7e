# Notes

## Open questions about the spec
None.

## Rules that must always hold
1. Nobody gets a joke without having seen or been told both of its incidents.
2. Each person's count of hearings is exact: one for each time that they heard the story, and no more.
3. Under each joke, either paper traces both halves of every laugh back to an eyewitness, with the right day on each step, and prints no step twice.
4. Nobody passes on a story that they don't know, and nobody forgets one.
5. Anyone who has heard either story too often groans, whether or not they know the other. Everyone else who knows both halves laughs first.
6. Only those who laughed first whisper, and only to their neighbors.
7. A mishap is seen, and a story is heard, by whoever is nearby and by nobody else.
8. The comic has exactly the same stories and jokes at seven as when they went backstage, and where they were standing makes no difference to anything afterward.
9. Nothing is gained or lost overnight. At 9:00am everyone has exactly the stories and counts that they had when the show ended.
10. Over the two days, each of the 24 mishaps happens exactly once, and each of the twelve residents has one a day.
11. In the village, after anything that takes time, the diary's newest line is on the screen.
12. With 16 colors, 256 or more, every mark on the map differs in color from its background, lit or not, and the lit area shows. Nothing on the map is red but the sign of a place where a mishap is coming.

## Other rules

### The village
- Each day runs from 9:00am to 7:00pm. An action that's refused takes no time, and leaves the diary where it was scrolled to. One that starts before seven still counts in full.
- "Nearby" means in the same building, or both outdoors and within about three paces.
- The comic senses a mishap 30 minutes ahead, and learns where a missed one happened, but not what it was. Only the three soonest hunches are listed, though each turns its sign red.
- Residents don't volunteer their own mishaps, or a story that they've already shared with everyone present, on either day. Residents who knew a story when it was joked about have shared it with each other, though not with the comic. So have a whisperer and their listener.
- When the comic asks, the first resident in alphabetical order who has news answers. They tell their latest news first, and own up once they have nothing else to tell.
- The comic goes backstage by agreeing to wait there, or by pressing Enter at seven, and doesn't come back. It's nearby nobody, even those in the hall, so no story is told for the comic's sake. Closing the notebook there shows the map with no comic and no lit area, and says that they are backstage and that Enter opens the notebook.
- With NO_COLOR the lit area doesn't show, and a red sign is only bold.

### The notebook
- It shows tonight's seats, and every resident's true count for each story that the comic knows. A count of ten or more is a + in the grid, and is given in full on the seating plan.
- While a joke is being written, each seat says how it would land before its own whispers: laughs, groans, half or blank. That allows for the earlier jokes in the act and their whispers, but not for gossip that's still to come, so at seven it's exact.
- A joke takes two different stories that the comic knows, and a pair makes only one joke, in either order. An act may be short, or empty.

### The show
- Seeing an incident isn't a hearing. A joke is a hearing of each half that the listener already knew, but only hearings from before it starts count toward a groan. The comic's own counts don't change.
- Each resident has a seat of their own, and neighbors are one seat apart, in any of four directions. A laugher whispers to each puzzled neighbor one half that they still lack, the setup first. Groaners get no whispers. Laughers whisper in alphabetical order, so the paper credits the first neighbor who could explain a half.
- A score of 1 or -1 reads "1 point" or "-1 point", and any other has "points".

### The paper
- An account is that person's own step, and ends at the name of whoever passed the story on. At 80 columns it fits on one line, beside the story's title. On the second paper, a time from the first day reads "(9:32am yesterday)", and a whisper from the first show reads "in a whisper last night".
- An account names a spot after the place that it's in or beside. The crops are at the farm, and anywhere else is in the lane or on the grass.
- A go-between is someone on a laugher's trail who didn't laugh at that joke. Go-betweens come in alphabetical order and then the comic, as "Len helped spread the word." Each has an account of just the halves that reached a laugher through them.
- Someone who is sick of both halves is reported as groaning at the setup.
- Either paper keeps its place behind the help, and while the terminal is too small. Back at the same size, it shows just the lines that were left. A new paper opens at its top.

### The second day
- The first paper offers to stay, whatever the score. There's no third night.
- Everyone starts where they started yesterday, and keeps the same routine. The diary and the act are empty, the opening words are new, and the top line says "second day". On stage it leaves out the village's name, to make room for the joke's.
- The game's number alone fixes the second day's mishaps, their times and the seats.
- Yesterday's stories can be told, asked for and gossiped about, even by someone who had one only in a whisper.
- Last night's pairs are refused in either order. Either half can go in a new pair, and a joke that was dropped wasn't performed.
- A story is yesterday's if its mishap happened then, even if the comic only heard of it today. That decides its * and whether a joke is a callback, in either order. The act and the paper mark a callback.
- The notebook and the list of stories to tell show twelve stories at a time, and scroll.
- The second paper's stars and headline are for the second night alone. It also gives the first night's points, and the total.
