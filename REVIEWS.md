# Reviews

## 2027-01-09, at c635604
Semicolons part the typed lines, and each input starts from a new game.

### Bugs
1. **Hare says the opposite of what was typed.**
   - Input: `tell hippo there is a lion, isn't there?`
   - Right answer: Hare says that a lion is on the prowl, since that's what the sentence means. Or else the line is refused at no cost, as rule 6 has it for a line that the game doesn't understand.
   - The program: `"The lion is gone," Hare told Hippo. Hippo believed it.` The moves are spent.
   - It goes the other way too. In `tell hippo elephant thinks there is a lion; tell hippo the lion is gone, not on the prowl`, Hare says "A lion is on the prowl", and she bolts. `tell hippo the lion is gone! gone!` is read the same way. So are questions: `tell hippo lion; does hippo think the lion is gone, not on the prowl` answers Yes.
2. **A giant doesn't catch Hare denying that it took the rope.** This one is small.
   - Input: `tell hippo elephant thinks you are weak; challenge hippo; tell hippo you did not take the rope; does hippo think hare is a liar`
   - Right answer: Yes, by NOTES.md, where Hare is caught if he "contradicts what his listener saw". The rope is in her teeth, `does hippo think she took the rope` says "she saw it", and the line is no insult. Parrot does catch him at it, if she was brought along first.
   - The program: "Hippo knew better." and then No. The ticket on talk about oneself left disagreement as it was, so the owner may prefer to have the rule reworded.

### For the owner to decide
These look deliberate, or nothing rules them out, but they could hurt a player.
- **A refused shortcut gives the wrong reason** (the open question in NOTES.md). `lead parrot; hide hippo` answers "Hippo isn't here, but at the river." That's the answer the ticket wanted rid of, and it invites the player to spend a move on `river`, only to hear that she can't hide while Parrot is watching. By the ticket's words, Hare would walk and then give that reason. The same answer comes on the day's last move, and when the animal is about to leave (`day 3; stage furrows; lead parrot`).
- **A hint can go on advising a step that no longer works.** Type `stage furrows; lead elephant; lead hippo; field; dismiss hippo; dismiss elephant; stage rinds; hide elephant; lead hippo; field; dismiss hippo; tell hippo elephant thinks melons; wait; hint`. It says to have Elephant overhear Hippo being told that he's weak. But she has heard him boast, so `hide elephant; tell hippo elephant is weak` wastes four moves, and the hint stays the same, with no word of `undo`. Likewise "The stage is set" is said when Hare is about to be chased, as after `tell hippo parrot thinks I am a liar` on a winning day.
- **`again` throws the day away at once, and `undo` can't get it back.** In many text games that word repeats the last command.
- **`study hippo` says that about food she "trusts only her own eyes and nose".** Yet in `day 4; tell hippo there are no melons` she takes Hare's word over the rinds that she saw.

### What was tried
- 5,000 drawn days over all five, through the built program. None crashed, hung or printed too wide a line. After each line, whoever was with a giant holding the rope believed that it took it, and no refusal changed `look` or `hint`. `tale` always matched what had been printed.
- 15,000 lines for an animal within those days, against `go` and the line typed out. In all 7,540 where Hare walked over, the answer, `look`, `tale`, `why`, `mind`, `study` and `hint` matched, and one `undo` restored them. Refused ones changed none of them.
- Following the hints from the start of each day, by the shortcut, with a giant or Parrot overhearing. All 22 routes that were played out reached the best ending. Day 1's way by tracks makes Hippo bolt a second time, and clears Elephant's side if she's then calmed in a whisper, but not aloud.
- Pronouns, negatives, odd day numbers, CRLF, bytes that aren't text, a 70 MB line, and piping the game into itself.
- Deep gossip. A day of thoughts 100 deep takes a tenth of a second, and one question 10,000 deep took 24 seconds, which is within README.md's warning.
