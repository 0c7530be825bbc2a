# What Elephant Thinks Hippo Thinks

A trickster tale that you play in a terminal, a line at a time. You are Hare, with a stump to pull, a field to clear and 36 moves until sunset. Get two giants to do it for you, by arranging what each believes and what each thinks the other believes. At sunset they meet and compare notes. There are five endings.

Build it with `stet build`, and run `tmp/main`. Type `help` for the commands, `study elephant` for what moves him, and `hint` if you're stuck. `why` gives the beliefs behind any deed, `undo` takes back a move, and `tale` retells the day as one fable.

    go forest
    hide elephant
    go river
    tell hippo elephant is weak

> "Elephant is no stronger than a hare," Hare told Hippo. Hippo believed it. Elephant, in hiding, knew better. Now he thought Hippo thought he was no stronger than a hare.

    does hippo think elephant thinks hippo thinks elephant is weak

> No. That has not entered Hippo's head.

You needn't type those two `go` lines. If `tell`, `whisper`, `lead`, `hide` or `challenge` names an animal that is somewhere else, Hare walks over first, with whoever is following him. That still takes two moves, and one `undo` takes back both. If the move couldn't be made once he got there, he stays put, no time passes, and the answer says what would have stopped him.

Say one plain thing at a time. The game goes by key words, so it refuses these, at no cost:
- Hare's words, or the thought after `does`, with any of `,.!?:;` between two of their words, as in `tell hippo you are weak, not me`. Punctuation before or after them is fine.
- A question that would make a move, undo, restart, start a day or quit. A question is a line with a question mark, or one in which the command or Hare's words begin with "is", "are" or "did". `hint?` and `does hippo think there is a lion?` still work.

An unpunctuated aside may still be misread: `tell hippo there is a lion isn't there` says that the lion is gone. The answer shows what Hare said, and `undo` takes it back.

There are five days to play, and each after the first spoils the usual way to win. `days` lists them, and `day 2` starts the second.

1. The Tug-of-War
2. The Knot
3. The Bird on the Stump
4. The Open Secret
5. Hippo Grows Wary

The tests have a way to win each, if you don't mind spoilers.

## How it works
An animal pictures another's mind by replaying the scenes at which it saw the other present, along with any gossip that it believed. A picture is itself a mind, so they nest to any depth. Thoughts 100 minds deep cost nothing that you'd notice. Once gossip 1,000 deep has been told before two animals, asking about it can take seconds, and at 10,000 deep it can take minutes. That goes for `does`, for `mind`, and for telling an animal that it has such a thought.

| In src/ | |
|-|-|
| savanna, statements | the characters, and what can be believed |
| calendar | the five days |
| beliefs, mind, cast | weighing talk, picturing other minds, and who is in earshot |
| deeds, motives, talk | which beliefs lead to which actions and remarks |
| reasons | the same again, written separately for the prover to compare |
| world, chronicle | a day's turns, and the record of them |
| english, narrator, dialogue, evening | the fable's words |
| reading, commands, reports, insight, advice, game, main | the player's side |

## What's proved
The numbers are those of the rules in NOTES.md. The proofs cover all five days, but don't rule out a crash or a hang. A *scene* is one thing that is said or seen.

Four things are only tested, for all the rules alike: that a typed line is read as it was meant, that the right scenes follow each move or deed, that an animal pictures other minds rightly from what it has seen and heard, and that the printed words tell what happened.

1. A scene changes no mind that is out of its earshot. A mind in earshot changes only by taking in that scene, and nothing but a scene changes a mind. Each scene is played where its event happens: a speech where the speaker stands, a sign where it was left, a held rope beside the giant that holds it, and the empty rope at the stump or beside the giant that reels it in. A whisper only reaches an animal that is with Hare.

   An animal never takes the word of a known liar, or another's word about its own strength, deeds or thoughts. Turning talk down changes none of its beliefs about plain facts, except whether the speaker is a liar. Once it has seen a plain fact, worked it out or heard it first-hand, it turns down any sign or hearsay to the contrary, and hearing the same thing before or after leaves it no less sure. Hearsay about something else can still lead it to a new conclusion. Unless it thinks Hare a liar already, it judges his talk of a plain fact to be a lie just when that goes against what it saw, even of its own deeds. That leaves out talk of who is a liar. Which talk of plain facts it does believe, what it concludes, and whom it blames for a falsehood, are only tested.
2. A scene leaves every other animal's mind just the same whether a watcher was hidden there or was somewhere else. Nor does a hidden watcher affect what another has the chance to do or say of its own accord before sunset, such as a giant's slipping away. An animal's picture of another stays as it was after any scene at which that other wasn't seen, didn't speak and wasn't said to think something. These are about one step each, and whole days are only tested.
3. Every deed's reasons are true of the mind that its doer has as it is carried out, and they are just the reasons that src/reasons.stet gives for that deed by that animal. No animal agrees to follow Hare, walks on with him or pulls for him while it thinks him a liar, and no giant pulls while it thinks the rope tied. None digs without believing in melons, or bolts without believing in the lion. An animal believes what it says, or in a denial, doesn't believe what it denies. Parrot never flies off to find a giant that she can see. An animal that has the chance of a deed, and all the reasons for it, never chooses to stand idle. That it gets those chances, and does what it chose, is only tested.
4. A side of the field is clear only if its own giant has raided it or bolted into it, and the stump is out only if both giants have heaved. No move undoes work that is done. That the giants must heave together, on a tied rope, is only tested.
5. Every move takes time, and the last always brings both giants to the waterhole, in plain sight, and gives them the chance to talk. What they say there is only tested.
6. A line that isn't understood, a move that is refused and a question leave the whole game as it was. So does a move that would be refused once Hare had walked over for it. A line with a question mark in it never changes the game. Beyond that, which lines and moves are refused, and the reason that's given, are only tested.
7. No animal works out that it is itself a liar, and no picture of one does, at any depth.
8. A listener is never recorded as knowing better about something that it believed when it heard it, or as catching a lie in it. It's judged to know a thing already just when that is about itself, it believes it, and the speaker isn't a known liar. Hearing such talk changes none of its beliefs about plain facts, including who is a liar.
9. When a giant denies a thought, all that a listener takes on its word is that it has no such thought, and not even that if the giant is a known liar. Taking a thought out of a picture never puts the opposite in, and leaves the opposite if it was there. How the listener then pictures the giant, and what it thinks the other listeners made of the denial, are only tested.
10. Whenever Hare walks to where a giant holds the rope, every animal there has then seen that the giant took it, even from hiding. The same goes for the step that takes an animal somewhere by itself. That all its journeys use that step, and that the rule holds at every other moment, are only tested.

Rules 11 and 14 are only tested. For rule 12, `day N` and `again` leave the game just as a new game of that day would be, and no other command, not even `undo`, changes which day it is.

For rule 13, `tell`, `whisper`, `lead`, `hide` or `challenge` for an animal that is somewhere else leaves the day just as the walk and then the move would, whenever both can be made. For an animal that is with Hare, and for every other move, the day is left as by that move alone. After any move that took time, with a walk or without, one `undo` leaves the game just as it was.

Of what sets the days apart, two things are proved. How each day begins is only tested.
- Nobody but Hippo accepts Hare's word for what another thinks, and on day 5 she doesn't either. The same gossip from a trusted animal is always accepted. That goes for every picture of a mind too, at any depth. That the listener's picture of the other then takes in just the gossip that it accepted is only tested.
- An animal that goes home ends up at its usual one, except that it's the field for Parrot on day 3 until the sun sets. That she does set off is only tested.

## What's only tested
Most of this is checked on random days (src/days.tests), which stray from six plans that between them use melons, the lion, the furrows and Parrot's errands. They are drawn for all five days, and days 2 to 5 have a plan of their own as well. Tests make sure that they reach each of the five endings, on each day. Other days bring callers to a giant that holds the rope.
- **Who witnesses what** (src/audit.tests). An audit works out from the moves and deeds alone where everyone is, which scenes must follow and who must be at each, and rebuilds the minds from those. It also checks that a secret watcher knows it wasn't noticed, that no giant slips away under its rival's eye, that whoever is with a giant holding the rope has seen it, and that the narrator says "knew that already" just where `does` would have answered Yes about the listener itself, whoever but a known liar speaks.
- **What a denial does** (src/denying.tests). Each one is checked against every witness's mind, and its pictures of the others three deep.
- **Gossip in front of its thinker** (src/gossip.tests). At some point in a drawn day, Hare tells all three animals a drawn thought. Each mind that believes him, and each picture of one two deep, must take the thinker to believe just what a whisper would have.
- **Secrecy over whole days** (src/world.tests). Each day is played with a watcher hidden and again with it away. The others believe and do just the same, until the watcher itself does something different.
- **The thoughts that the fable tells** (src/telling.tests). A table says what each set speech and ending takes an animal to believe, and that is checked against its mind. A new speech needs a new row. The ending that a day gets is checked against the minds too.
- **The hints** (src/advice.tests and src/hints.tests). Doing as they say from the start of each day reaches the best ending. On days 2 to 5, the hint is also followed from each point of a drawn day, and the day's difference mustn't defeat it. The tests turn a hint's words into moves by a table, so a new hint needs a new row. On all five days, the hint that a giant won't listen is checked at each point of a drawn day.
- **The shortcut's answer** (src/walking_over.tests). At some point in a drawn day, each of the five commands is tried on each animal, and what it prints is compared with the two lines, as are `tale`, `why`, `mind` and `hint` afterwards. So is the reason for a refusal.
- **Asides and questions** (src/misreading.tests). Punctuation is put between each two words of drawn statements, and each kind of command is put as a question.
- What each animal concludes and wants.
- The reading of typed lines, that `go` finds an animal wherever it is, and the wording of the fable and of `why`.
- That the game never crashes, and that every conversation comes to an end.

One rule is checked at run time, wherever the compiler can't prove it: a deed's first reason is something that the animal believes, and not something that it doubts.
