# Notes

## Open questions about the spec
- **How often is "too often"?** Three hearings before the joke starts. Seeing an incident isn't a hearing.
- **Is a joke a hearing?** Yes, of each half that the listener already knew. A joke only alludes to its stories, so it teaches them to nobody.
- **What if someone gets a joke and is sick of one half?** They groan, and don't whisper. So does someone who is sick of one half and doesn't know the other.
- **How far does a whisper go?** One seat, in any of four directions, and it explains one half. Those who laugh late don't whisper in turn.

## Rules that must always hold
1. Nobody gets a joke without having seen or been told both of its incidents.
2. Each person's count of hearings is exact: one for each time that they heard the story, and no more.
3. The review can name how every laugher came to know each half, all the way back to an eyewitness.
4. Nobody passes on a story that they don't know, and nobody forgets one.
5. Anyone who has heard either story too often groans. Everyone else who knows both halves laughs first.
6. Only those who laughed first whisper, and only to their neighbors.
7. A mishap is seen, and a story is heard, by whoever is nearby and by nobody else.
