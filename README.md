# What Elephant Thinks Hippo Thinks

A trickster tale that you play in a terminal, a line at a time. You are Hare, with a stump to pull, a field to clear and 36 moves until sunset. Get two giants to do it for you, by arranging what each believes and what each thinks the other believes. At sunset they meet and compare notes. There are five endings.

Build it with `stet build`, and run `tmp/main`. Type `help` for the commands, `study elephant` for what moves him, and `hint` if you're stuck. `why` gives the beliefs behind any deed, `undo` takes back a move, and `tale` retells the day as one fable.

    go forest
    hide elephant
    go river
    tell hippo elephant is weak

> "Elephant is no stronger than a hare," Hare told Hippo. Hippo believed it. Elephant, in hiding, knew better. Now he thought Hippo thought he was no stronger than a hare.

    does hippo think elephant thinks hippo thinks elephant is weak

> No. That has not entered Hippo's head.

test/run.sh has a winning day, if you don't mind spoilers.

## How it works
An animal pictures another's mind by replaying the scenes at which it saw the other present, along with any gossip that it believed. A picture is itself a mind, so they nest to any depth. A question 1,000 minds deep is answered at once, but one 10,000 deep can take two minutes. So can telling an animal that it has such a thought, since it has to ask itself whether it does.

| In src/ | |
|-|-|
| savanna, statements | the characters, and what can be believed |
| beliefs, mind, cast | weighing talk, picturing other minds, and who is in earshot |
| deeds, motives, talk | which beliefs lead to which actions and remarks |
| world, chronicle | a day's turns, and the record of them |
| english, narrator, dialogue, evening | the fable's words |
| reading, commands, reports, insight, advice, game, main | the player's side |

## What's proved
- A scene changes no mind that is out of its earshot. A mind in earshot changes only by taking in that scene, and moving or hiding an animal changes no mind.
- A scene leaves every other animal's mind just the same whether a watcher was hidden there or was somewhere else. An animal's picture of another stays as it was after any scene at which that other wasn't seen, didn't speak and wasn't said to think something.
- Every deed comes with reasons, which start from something believed, and all are true of the mind that its doer has as it is carried out. An animal that is offered a deed for which it has all the reasons doesn't stand idle.
- In weighing talk, an animal never finds for a known liar, or for another's word about its own strength, deeds or thoughts. That it then abides by the finding is only tested.
- No animal works out that it is itself a liar, and no picture of one does, at any depth.
- A listener is never recorded as knowing better about something that it believed when it heard it, or as catching a lie in it. It's judged to know a thing already just when that is about itself, it believes it, and the speaker isn't a known liar. Weighing such talk changes none of its beliefs about plain facts, including who is a liar.
- No move undoes work that is done.
- A move that is refused changes nothing, and a question leaves the day as it was. Which moves are refused, and that a misunderstood line changes nothing, are only tested.

## What's only tested
- That the day plays each scene in the right place, and that animals move only with Hare or by a deed on record. Random days are replayed by an audit that tracks everyone's place for itself.
- That a secret watcher knows it wasn't noticed, that only the giants do the work, and that every day ends with their meeting.
- That the narrator says "knew that already" just where `does` would have answered Yes about the listener itself, whoever but a known liar speaks. The same audit checks this.
- What each animal concludes and wants, that each ending can be reached, and that following the hints wins.
- The reading of typed lines, and the wording of the fable and of `why`. Freedom from crashes is also only tested: the proofs cover calls that return.
