# What Elephant Thinks Hippo Thinks

This is a trickster tale that you play in a terminal, a line at a time. You are Hare, with a stump to pull, a field to clear and 36 moves until sunset. You get two giants, Elephant and Hippo, to do the work for you, by arranging what each believes and what each thinks the other believes. At sunset they meet and compare notes, and the fable closes with one of five endings.

## Playing
You need the Stet toolchain. Build the game with `stet build`, and start it with `tmp/main`. After the opening, try these lines. What you type is marked here with `>`, which you leave out.

    > hide elephant
    Hare loped into the forest, where the trees grow tall enough to shade an
    elephant. Elephant was there.

    "Follow me, Elephant, and keep out of sight," said Hare, "and you will hear
    what is said behind your back."

    Elephant had to know. He held a bush in front of his face, and tiptoed after.

    [6:40, in the forest. 34 moves until sunset.]

    > tell hippo elephant is weak
    Hare went down to the river, picking his way over the mud. Hippo was there.

    "Elephant is no stronger than a hare," Hare told Hippo. Hippo believed it.
    Elephant, in hiding, knew better. Now he thought Hippo thought he was no
    stronger than a hare.

    [7:20, at the river. 32 moves until sunset.]

    > does hippo think elephant thinks hippo thinks elephant is weak
    No. That has not entered Hippo's head.

Elephant's pride is stung, and Hippo has no idea. Each of the first two lines took two moves, because Hare had to walk over to the animal first.

Type `help` for the commands, `study elephant` for what moves him, and `hint` if you're stuck. `why` gives the beliefs behind a deed, `undo` takes back your last move along with any walk, and `tale` retells the day as one fable.

The game opens on the first of five days, and each of the others spoils the usual way to win. `days` lists them, `day 2` starts the second, and `again` restarts the present one. Nothing is random, and nothing is saved between runs.

## Limits
- Say one plain thing at a time, since the game goes by key words. It refuses a statement with any of `,.!?:;` between two of its words, as in `tell hippo you are weak, not me`. Punctuation before or after the statement is fine.
- It also refuses a question that would change the game. A question is a line with a question mark, or one in which the command or Hare's words begin with "is", "are" or "did". `hint?` and `does hippo think there is a lion?` still work.
- An unpunctuated aside may be misread: `tell hippo there is a lion isn't there` says that the lion is gone. The answer shows what Hare said, and `undo` takes it back.
- As the animal that a command is for, "her" is always Hippo.
- `again` and `day N` can't be undone.
- A hint can repeat a step that no longer works, and "The stage is set" doesn't promise the best ending.
- Hippo takes Hare's word that there are no melons, whatever her study says about food.
- Except in a bolt's paragraph, a cleared side of the field may still be spoken of as thorns.
- Thoughts 100 minds deep cost nothing that you'd notice. Once gossip 1,000 deep has been told before two animals, `does`, `mind` and telling an animal that it has such a thought can take seconds. At 10,000 deep they can take minutes.

## What's proved, and what's only tested
`stet prove --thorough` checks the proofs, which cover all five days.
- **An animal's mind changes only by taking in what is said or shown within its earshot.** It never takes the word of a known liar, or another's word about its own strength, deeds or thoughts. Only Hippo takes Hare's word for what another thinks, and on day 5 she doesn't. Which talk of plain facts an animal does believe, what it concludes and whom it blames are only tested.
- **Watching in secret leaves no trace.** Whatever is said or shown, the others' minds come out the same as if the hidden watcher had been elsewhere. That is proved a step at a time, and whole days are only tested.
- **The reasons for a deed are true of its doer's beliefs at the time.** No animal agrees to follow Hare, or pulls for him, while it thinks him a liar. That an animal gets its chances to act, and does what it chose, is only tested.
- **Only the giants do the work, and no move reverses it.** The stump is out only if both have heaved. That they must heave together, on a tied rope, is only tested.
- **Every move takes time, and the last brings the giants together at the waterhole.** What they say there is only tested.
- **A refused line changes nothing, and nor does any line with a question mark.** Which lines are refused, and the reason that's given, are only tested.
- **Walking over leaves the day just as typing the walk would.** One `undo` takes back any line that took time, and `again` and `day N` leave nothing of the game before. How each day begins is only tested.
- **No animal works out that it is itself a liar,** or is recorded as knowing better about something that it believes.
- **A giant's denial of a thought is never taken as its word for the opposite.** How the listeners then picture the giant is only tested.
- **When Hare walks up to a giant that holds the rope, every animal there sees that it took it.** That this holds at every other moment is only tested.

All of these rest on four things that are only tested: that a typed line is read as it was meant, that the right sights and speeches follow each move or deed, that an animal pictures other minds rightly, and that the printed words tell what happened. It is also only tested that each day can be won by following its hints, that a listener who believes Hare's gossip doesn't picture its subject catching him in a lie, and that the game never crashes or hangs. That every deed starts from a belief, and not a doubt, is checked as the game runs.

`stet prove --list-claims` lists all that is proved, in detail. `stet test --thorough --scripts` runs the tests. Many of them play random days that stray from a winning plan, and compare what happens with an audit that is written apart from the game.

## The code
An animal pictures another's mind by replaying the scenes at which it saw the other present, along with any gossip that it believed. A picture is itself a mind, so pictures nest to any depth. NOTES.md has the game's finer rules, and the tests have a way to win each day, if you don't mind spoilers.

| In src/ | |
|-|-|
| savanna, statements | the characters, and what can be believed |
| calendar | the five days |
| beliefs, mind, cast | weighing talk, picturing other minds, and who is in earshot |
| deeds, motives, talk | which beliefs lead to which actions and remarks |
| reasons | the same again, written separately for the prover to compare |
| world, work, chronicle | a day's turns, the work that gets done, and the record of it all |
| world/ | the parts of world: obstacles, Hare's moves, the tug, the animals' turn, the sunset, and the prover's terms |
| english, narrator, dialogue, evening | the fable's words |
| reading, commands, reports, insight, study, hints, game, main | the player's side |
