# Reviews
The five bugs below have been fixed since, and a refused shortcut now gives its real reason. The other points for the owner still stand.

## 2027-01-09, at c635604
Semicolons part the typed lines, and each input starts from a new game.

### Bugs
1. **Hare says the opposite of what was typed.**
   - Input: `tell hippo there is a lion, isn't there?`
   - Right answer: Hare says that a lion is on the prowl, since that's what the sentence means. Or else the line is refused at no cost, as rule 6 has it for a line that the game doesn't understand.
   - The program: `"The lion is gone," Hare told Hippo. Hippo believed it.` The moves are spent.
   - It goes the other way too. In `tell hippo elephant thinks there is a lion; tell hippo the lion is gone, not on the prowl`, Hare says "A lion is on the prowl", and she bolts. `tell hippo the lion is gone! gone!` is read the same way. So are questions: `tell hippo lion; does hippo think the lion is gone, not on the prowl` answers Yes.
2. **A giant doesn't catch Hare denying that it took the rope.** This one is small.
   - Input: `tell hippo elephant thinks you are weak; challenge hippo; tell hippo you did not take the rope; does hippo think hare is a liar`
   - Right answer: Yes, by NOTES.md, where Hare is caught if he "contradicts what his listener saw". The rope is in her teeth, `does hippo think she took the rope` says "she saw it", and the line is no insult. Parrot does catch him at it, if she was brought along first.
   - The program: "Hippo knew better." and then No. The ticket on talk about oneself left disagreement as it was, so the owner may prefer to have the rule reworded.

### For the owner to decide
These look deliberate, or nothing rules them out, but they could hurt a player.
- **A refused shortcut gives the wrong reason** (the open question in NOTES.md). `lead parrot; hide hippo` answers "Hippo isn't here, but at the river." That's the answer the ticket wanted rid of, and it invites the player to spend a move on `river`, only to hear that she can't hide while Parrot is watching. By the ticket's words, Hare would walk and then give that reason. The same answer comes on the day's last move, and when the animal is about to leave (`day 3; stage furrows; lead parrot`).
- **A hint can go on advising a step that no longer works.** Type `stage furrows; lead elephant; lead hippo; field; dismiss hippo; dismiss elephant; stage rinds; hide elephant; lead hippo; field; dismiss hippo; tell hippo elephant thinks melons; wait; hint`. It says to have Elephant overhear Hippo being told that he's weak. But she has heard him boast, so `hide elephant; tell hippo elephant is weak` wastes four moves, and the hint stays the same, with no word of `undo`. Likewise "The stage is set" is said when Hare is about to be chased, as after `tell hippo parrot thinks I am a liar` on a winning day.
- **`again` throws the day away at once, and `undo` can't get it back.** In many text games that word repeats the last command.
- **`study hippo` says that about food she "trusts only her own eyes and nose".** Yet in `day 4; tell hippo there are no melons` she takes Hare's word over the rinds that she saw.

### What was tried
- 5,000 drawn days over all five, through the built program. None crashed, hung or printed too wide a line. After each line, whoever was with a giant holding the rope believed that it took it, and no refusal changed `look` or `hint`. `tale` always matched what had been printed.
- 15,000 lines for an animal within those days, against `go` and the line typed out. In all 7,540 where Hare walked over, the answer, `look`, `tale`, `why`, `mind`, `study` and `hint` matched, and one `undo` restored them. Refused ones changed none of them.
- Following the hints from the start of each day, by the shortcut, with a giant or Parrot overhearing. All 22 routes that were played out reached the best ending. Day 1's way by tracks makes Hippo bolt a second time, and clears Elephant's side if she's then calmed in a whisper, but not aloud.
- Pronouns, negatives, odd day numbers, CRLF, bytes that aren't text, a 70 MB line, and piping the game into itself.
- Deep gossip. A day of thoughts 100 deep takes a tenth of a second, and one question 10,000 deep took 24 seconds, which is within README.md's warning.

## 2027-01-09, a second review, at ba113a2
The code is as it was for the review above, so its bugs still stand. Inputs are written in the same way.

### Bugs
1. **An animal believes gossip, and concludes from the same words that they were found false.** It happens when Hare says what an animal thinks while that animal is in plain sight, and it can cost the best ending.
   - Input: `tell parrot there is a lion; lead parrot; tell hippo parrot thinks there is a lion; mind hippo`
   - Right answer: Hippo thinks that Parrot thinks there's a lion, and nothing about a lie. Hare told the truth, "Hippo believed it", and "Parrot knew that already". By SPEC.md a belief comes from what an animal sees, hears or concludes from them. Having taken the words for true, Hippo has nothing from which to conclude that Parrot knows them to be false.
   - The program lists both: "Parrot thinks Hare is a liar (having found it false that Parrot thinks a lion is on the prowl)" and "Parrot thinks a lion is on the prowl (on Hare's word)". The fable says nothing of the first.
   - The cost: `stage rinds; hide elephant; tell hippo elephant is weak; lead hippo; field; dismiss hippo; tell hippo elephant thinks you are weak; tell hippo elephant thinks there are melons; wait; challenge hippo; challenge elephant; field; tie; pull; tell parrot there is a lion; lead parrot; tell hippo parrot thinks there is a lion; waterhole; hide parrot; sunset`. Hippo says "Parrot knows" and chases Hare, and `why hippo` gives that same reason. With `whisper` for the last `tell`, the day has the best ending.
   - It goes for a giant too (`tell elephant there are melons; lead elephant; tell hippo elephant thinks there are melons; mind hippo`). Hippo then pictures him as deaf to all that Hare says.
2. **"Did you know …?" makes Hare a known liar.**
   - Input: `tell hippo did you know there is a lion?`
   - Right answer: Hare tells her that there's a lion, since this is the usual way to pass on news. Or else the line is refused at no cost, as `do you know there is a lion` and `didn't you know there is a lion?` are.
   - The program: `"You think a lion is on the prowl," Hare told Hippo. Hippo knew for a fact that this was false. So Hare was a liar, thought Hippo.` She never trusts him again, unless the player undoes it.
   - So does `tell hippo you know, there is a lion`. And `tell hippo did you know that elephant thinks you are weak?` spends its moves without stinging her.
   - One more input for the first bug of the review above, with a single "not": `tell hippo you are weak, not me` tells her "You are stronger than a hare".
3. **A question about a command carries it out, and can lose the day.** This one is small, since few players will type it.
   - Input: `tell hippo lion; tell hippo elephant thinks lion; is there a restart?; undo`
   - Right answer: nothing changes. By rule 6, neither a question nor a line that isn't understood changes anything, and `is there a day 2?` is refused.
   - The program starts the day again, with Hippo's side back in thorns, and `undo` says "Nothing has happened yet." Likewise `is there an exit?` quits, and `is there an undo?` takes back a move.

### For the owner to decide
- **A lone "her" is Hippo, even when Hare is alone with Parrot.** NOTES.md says so, but with the shortcut it now spends moves: `waterhole; tell her there is a lion` walks to the river and tells Hippo. And day 3's hint says of Parrot "Hide her first", but `hide her` answers "Hippo isn't here, but at the river."

### What was tried
- 3,000 drawn days over all five, through the built program, with the reports checked against each other. At every fourth line and at the end, `does` gave Yes and the same grounds for what `mind` listed, wherever that can be typed. No belief was listed twice, no animal forgot that Hare was a liar, and no remark was made twice. No giant with a full `study` list for the thorns, and the chance to go, stayed put. Looking for minds that contradict themselves found bug 1.
- Reading the different sentences of the fable, and the reasons in `why`, that those days produced.
- About 90 lines in ordinary English: questions, asides, comparisons, curly quotes, and questions about commands.
- Play through a terminal and through pipes a line at a time, Ctrl-D, a byte-order mark, a closed input, a folder as input, a full disk as output, and stray arguments. No fault was found.
