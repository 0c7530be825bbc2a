import ./statements { Fact }

const lion = Fact.lion.affirmed()
const melons = Fact.melons.affirmed()

fn hare_says(statement: Statement, company: [Animal]) -> Scene {
  Scene { event: :said(:hare, statement), company }
}

fn attributed_to(thinkers: [Animal], statement: Statement) -> Statement {
  Statement { ..statement, thinkers: thinkers + statement.thinkers }
}

test "what's said in the open is known to be known, to any depth" {
  hippo = Mind.new(:hippo, :tug_of_war).after(hare_says(lion, [:hippo, :parrot]))
  var chain = lion
  for _ in 0..20 {
    expect hippo.believes(chain)
    chain = chain.thought_by(:hippo).thought_by(:parrot)
  }

  expect not hippo.believes(attributed_to([:elephant], lion))
}

test "an eavesdropper knows what was heard, and that he wasn't noticed" {
  scene = hare_says(Fact.rope_on_stump.affirmed(), [:hippo])
  elephant = Mind.new(:elephant, :tug_of_war).after(scene)
  tied = Fact.rope_on_stump.affirmed()
  expect elephant.believes(tied) and elephant.believes(attributed_to([:hippo], tied))
  expect not elephant.believes(attributed_to([:hippo, :elephant], tied))
  expect not Mind.new(:hippo, :tug_of_war).after(scene).believes(attributed_to([:elephant], tied))
}

test "a picture has the other's temperament, and not one's own" {
  elephant = Mind.new(:elephant, :tug_of_war)
    .after(hare_says(lion, [:hippo]))
    .after(hare_says(melons, [:hippo]))
  expect not elephant.believes(lion) and elephant.believes(attributed_to([:hippo], lion))
  expect elephant.believes(melons) and not elephant.believes(attributed_to([:hippo], melons))
}

test "a picture is wrong where its owner missed something" {
  warning = hare_says(lion, [:hippo, :parrot])
  hippo = Mind.new(:hippo, :tug_of_war).after(warning).after(hare_says(lion.opposite(), [:hippo]))
  parrot = Mind.new(:parrot, :tug_of_war).after(warning)
  expect not hippo.believes(lion) and parrot.believes(attributed_to([:hippo], lion))
}

test "gossip changes the picture, and not the belief itself" {
  gossip = attributed_to([:elephant, :hippo], melons)
  hippo = Mind.new(:hippo, :tug_of_war).after(hare_says(gossip, [:hippo]))
  expect hippo.believes(gossip)
  expect not hippo.believes(melons) and not hippo.believes(attributed_to([:elephant], melons))
}

test "a speaker is taken to think what it says, even by one who disagrees" {
  insult = Fact.weak(:elephant).affirmed()
  scene = Scene { event: :said(:animal(:hippo), insult), company: [:elephant, :hippo] }
  elephant = Mind.new(:elephant, :tug_of_war).after(scene)
  expect not elephant.believes(insult) and elephant.believes(attributed_to([:hippo], insult))
}

test "a denial from the thinker himself shows up the gossip" {
  gossip = attributed_to([:elephant], Fact.weak(:hippo).affirmed())
  denial = Event.disowned(:elephant, :weak(:hippo))
  hippo = Mind.new(:hippo, :tug_of_war)
    .after(hare_says(gossip, [:hippo]))
    .after(Scene { event: denial, company: [:elephant, :hippo] })
  expect not hippo.believes(gossip) and hippo.believes(Fact.liar(:hare).affirmed())
}

test "one who was at every scene with another pictures her beliefs rightly" (events: List<Event>) {
  var elephant = Mind.new(:elephant, :tug_of_war), hippo = Mind.new(:hippo, :tug_of_war)
  for event in events {
    // Gossip about Hippo, or from her, may rightly mislead him.
    if event is :said(speaker, statement) {
      if speaker == :animal(:hippo) or statement.thinkers.has(:hippo) { continue }
    }

    if event is :disowned(:hippo, _) { continue }
    scene = Scene { event, company: [:elephant, :hippo] }
    elephant.perceive(scene)
    hippo.perceive(scene)
  }

  expect elephant.picture_of(:hippo) == hippo
}

// What Hippo can be led to believe, and can later learn the truth of.
type Tall = weak_elephant | loose_rope | hidden_melons | scared_elephant

fn Tall.tale(self) -> Statement {
  match self {
    :weak_elephant => Fact.weak(:elephant).affirmed()
    :loose_rope => Fact.rope_on_stump.denied()
    :hidden_melons => melons
    :scared_elephant => attributed_to([:elephant], lion)
  }
}

fn Tall.truth(self) -> Event {
  match self {
    :weak_elephant => :said(:animal(:elephant), @tale().opposite())
    :scared_elephant => :disowned(:elephant, :lion)
    :loose_rope => :shown(@tale().opposite())
    :hidden_melons => :dug(:elephant)
  }
}

type Persuasion = hare_says_so | parrot_says_so | sign(Sign) | strain

test "the truth shows up just those whose word was taken, whatever else had said the same" (
  tall: Tall,
  steps: List<Persuasion>,
) {
  var hippo = Mind.new(:hippo, :tug_of_war).after(hare_says(Fact.hare_on_rope.affirmed(), [:hippo]))
  var trusted = List<Speaker>()
  for step in steps {
    event: Event = match step {
      :hare_says_so => :said(:hare, tall.tale())
      :parrot_says_so => :said(:animal(:parrot), tall.tale())
      :sign(sign) => :sign_found(sign, :river)
      :strain => :strained(:elephant)
    }

    hippo.perceive(Scene { event, company: [:hippo] })
    if event is :said(speaker, tale) and hippo.believes(tale) { trusted.push(speaker) }
  }

  hippo.perceive(Scene { event: tall.truth(), company: [:elephant, :hippo] })
  for speaker in [Speaker.hare, :animal(:parrot), :animal(:elephant)] {
    expect hippo.believes(Fact.liar(speaker).affirmed()) == trusted.has(speaker)
  }
}
