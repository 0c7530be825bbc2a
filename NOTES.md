# Notes

## Rules that must always hold
These hold on all five days. Those about minds are about Elephant, Hippo and Parrot. Hare has no mind of his own, since it's the player's.
1. An animal's beliefs change only through what it sees, hears or concludes from them. One that is out of earshot learns nothing.
2. Seeing something in secret never changes what others think the watcher knows. That goes for the rope too.
3. Every action can be explained by the beliefs that its doer held at the time.
4. The work is only ever done by the giants, and work that is done stays done.
5. However the day goes, it ends with the giants meeting to compare notes.
6. A line that the game doesn't understand, a move that can't be made and a question all cost no time and change nothing. A refused line gives a true reason.
7. Nobody concludes that it is itself a liar, or pictures another concluding so, at any depth. Others may still think it one for repeating false gossip, or be told that it thinks so.
8. An animal is never said to know better about something that it believes. If that is about its own strength, deeds, honesty or thoughts, it "knew that already", even in a quarrel, unless the speaker is a known liar. Such talk is never a lie, and changes none of its own beliefs. "Elephant thinks you are weak" is about Elephant's thoughts, so it's gossip however often it's told.
9. Denying a thought never makes anyone take the speaker to think the opposite. When a giant denies thinking its rival weak, or that there's a lion, a listener that believes it takes that never to have entered its head, and whoever spread the gossip is shown up. One that already took it to think the opposite still does.
10. Every animal that is with a giant holding the rope believes that the giant took it. One that arrives sees this after any signs and before any talk, and those in plain sight see each other see it. The fable names only those to whom it's news. Coming out of hiding isn't arriving, so the giant doesn't learn that such a watcher has seen the rope. Once the rope is let go, there's nothing to see.
11. Every day can be won with the best ending, and doing as its hints say from the start gets there before sunset.
12. A day plays the same, word for word, whatever was played before it.
13. Walking over saves typing, and never daylight. Hare does it only for `tell`, `whisper`, `lead`, `hide` and `challenge`, and only when the animal is somewhere else. The day then stands just as `go` and the move would have left it, with a turn for the animals after each, but there is one answer with one clock, and one `undo`. He stays put if the move couldn't be made on arriving. The answer is then that there is no time left, or else that the animal would be gone, or else the refusal that he'd meet there. An animal that hears him out and says no has still cost him both moves.
14. Nobody takes Hare's word for a thought, and concludes from the same words that its thinker found them false. A listener that believes him, and every picture of one, takes the thinker to have thought it already. If that gives the thinker the means to count the rope's ends, it's pictured as doing so at a later scene. The thinker itself may still catch him, and a listener that doesn't believe him may picture it doing so.

## Other rules that a player would notice
### Beliefs
- About a plain fact, what an animal saw, worked out or heard first-hand beats signs and hearsay, in whichever order they come. Between signs and hearsay, the latest wins. Gossip about what another thinks, once believed, replaces even what the listener saw or heard first-hand, since minds change.
- Every animal knows that it isn't a liar, and a giant knows that it hasn't taken the rope until it does. Others picture it so too, until they see or hear that it thinks otherwise.
- Hare is caught as a liar if he is seen faking a sign, contradicts what his listener saw (a giant sees itself take the rope), or says that his listener believes a plain fact when it doesn't. Other talk of the listener's own strength or deeds isn't counted as a lie, and nor is an invented "you think Elephant thinks ...".
- When an animal sees or hears first-hand that a belief of its own is false, it takes everyone whose word it took for that to be a liar, even if a sign had said the same.
- What a known liar said earlier isn't unlearned. Hare's good name never comes back, though he can talk an animal out of a slander that it only has by hearsay.
- A sign stays where it was left, and works on each animal once. It means nothing to one who saw it made.

### Moves and deeds
- Every place is one move from every other. In a turn Hare moves, then Elephant, Hippo and Parrot may each act once, and then those who are together talk.
- Only one animal can hide at a time, and not while another is looking. Talking to a hidden animal doesn't give it away. Nobody notices a whisper, or an invitation to follow.
- Each giant clears only its own side of the field, and won't head for the thorns under the other's eye. One that digs and finds no melons blames the other, and not whoever told it of them.
- A frightened giant stays in the thorns until it stops believing in the lion, or until sunset. If its side was clear already, the fable has it bolt through "the stubble of Hare's field".
- A giant that has pulled in vain thinks itself weak, and won't pull again while it does.
- Parrot tells her news to a giant that she can see. Otherwise she flies to its home, and waits there if it's out. She only speaks at the start of a conversation, so she doesn't tell the giants what she works out from their talk at sunset.
- The giants compare notes whenever they are openly together, and not just at sunset. Nobody makes the same remark to the same listener twice. A giant only sniffs when a known liar says something about the rope or the melons that it believes anyway.
- A giant that has found Hare out comes after him only if it thinks that Parrot knows. Otherwise it hushes the matter up. One giant that does is enough for the two best endings, which say whether the other giant is in on the secret.

### The days
- `day N` starts a day afresh at any time, and `undo` stops at its start. `day` takes one number in digits, with no other word, not even one that other commands skip.
- A day's story is told as it starts, and in `tale` after the prologue. The best ending of days 1 to 4 is followed by a pointer to the next day, which `tale` leaves out.
- Each later day differs from day 1 in one way:
  - Day 2: the rope is tied from the start, and no animal knows.
  - Day 3: Parrot's home is the field until the sun sets, and then the waterhole again. She goes there unless she is led or hidden, even if Hare is standing beside her.
  - Day 4: the animals have found tracks and then rinds at the waterhole, in sight of each other. That is in every mind and every picture of one, and nobody has acted on it or spoken of it. The signs are still there, and have had their one effect.
  - Day 5: Hippo turns down Hare's gossip about what another thinks, as Elephant does, and so does every picture of her.

### Typed lines and their answers
- Hare's words are all that follows the listener's name, and the thought after `does` is all that follows "think". Punctuation inside either, or a `tell` or `whisper` that is a question, is answered with the topics. Any other question that's refused gets "The storyteller doesn't follow", unless the line has some other fault as well.
- "He" is Elephant. Inside a statement, "she" is Hippo, unless Parrot came up first and could be meant. In `go`, an animal's name stands for the place where it is as the line is typed.
- The narrator and the player know everything, even what happens where Hare isn't. `mind` goes as far as what an animal thinks a second thinks a third thinks. Beyond that it lists only gossip that the animal was told, and `does` answers the rest.
- `study` and `hint` go by the day being played. A hint also goes by how far the player has got, and never advises a step that the day's difference defeats. On day 4 it explains the thought about a thought about a thought. On days 2 to 5, once a giant holds the rope, the hints see to the stump before the thorns.
- A hint suggests `undo` when a giant that Hare still needs to talk to thinks him a liar. On days 2 to 5 it also does when Parrot is about to tell a giant something that would stop it pulling. What is wrong with Elephant is mentioned before what is wrong with Hippo.
