# Notes

## Open questions
- The spec names only Hare and the two giants. Earshot is dull with just two listeners, so there is a third, Parrot, who carries gossip. Is she welcome?
- Hare has no modeled mind, since his beliefs and motives are the player's. The rules below are about the other three.

## Rules that must always hold
1. An animal's beliefs change only through what it sees, hears or concludes from them. One that is out of earshot learns nothing.
2. Seeing something in secret never changes what others think the watcher knows.
3. Every action can be explained by the beliefs that its doer held at the time.
4. The work is only ever done by the giants, and work that is done stays done.
5. However the day goes, it ends with the giants meeting to compare notes.
6. A line that the game doesn't understand, a move that can't be made and a question all cost no time and change nothing.
