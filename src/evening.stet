// The narrator's words for the end of the day.
import ./cast { Stance }
import ./chronicle { Ending }
import ./deeds { Resolve }
import ./english { names }
import ./mind { Mind }
import ./savanna { Animal }
import ./statements { Fact }

pub const sunset = "Then the sun went down, as it does even on the cleverest of hares."

pub fn arrives(giant: Animal) -> Text {
  if giant is :elephant {
    "Elephant came to drink at one side of the waterhole."
  } else {
    "Hippo came to drink at the other."
  }
}

pub fn meeting(hare_is_there: Bool, parrot: Stance?) -> Text {
  audience = match parrot {
    none => "They both looked up at the fig tree, and Parrot was not in it."
    some(:hidden) => {
      "They both looked up at the fig tree, and saw nothing but leaves. One of the leaves "
        + "was Parrot."
    }
    some(_) => "Above them in the fig tree sat Parrot, with her head on one side."
  }

  hare = if hare_is_there { " Hare lay flat among the roots." } else { "" }
  "{audience}{hare} \"Good evening,\" said Elephant. \"Is it?\" said Hippo."
}

// `still_fooled` are the giants that end the day trusting Hare.
pub fn resolves(animal: Animal, resolve: Resolve, still_fooled: [Animal]) -> Text {
  is_elephant = animal is :elephant
  match resolve {
    :chase_hare if is_elephant => {
      "\"The bird knows,\" said Elephant, \"so by morning everyone will. There is nothing "
        + "left to save but my honor.\" And he went looking for Hare."
    }
    :chase_hare => {
      "\"Parrot knows, and I shall be laughed at on every sandbank,\" said Hippo. \"I may "
        + "as well be feared too.\" And she went looking for Hare."
    }
    :hush_it_up if is_elephant => {
      "Elephant thought of stamping on Hare. But then everyone would ask why, and so far "
        + "Parrot knew nothing, he was sure. \"Today,\" he said, \"did not happen.\""
    }
    :hush_it_up => {
      "Hippo thought of Parrot finding out, and shuddered. \"I was in the river all day,\" "
        + "she said. \"Ask anyone.\""
    }
    :feud if is_elephant => {
      "Elephant turned his back on Hippo. What a mercy, he thought, to have one honest "
        + "friend like Hare."
    }
    :feud =>
      "Hippo swore never to speak to Elephant again. That nice Hare had been right about him."
    :sleep_soundly =>
      "{animal.title} drank, and went off to supper, and had not a word to say against Hare."
    :spread_the_tale => {
      exceptions = if still_fooled.is_empty() { "" } else { ", except {names(still_fooled)}" }
      "And Parrot? Parrot knew what Hare was, and before the moon was up, so did every "
        + "creature with ears{exceptions}."
    }
  }
}

fn thinks_it_a_secret(mind: Mind) -> Bool {
  hare_lies = Fact.liar(:hare).affirmed()
  mind.believes(hare_lies) and not mind.believes(hare_lies.thought_by(:parrot))
}

// It only takes one giant to hush the matter up, and the other may still trust Hare.
fn who_keeps_quiet(giants: [Mind]) -> Str {
  if giants.filter(giant => thinks_it_a_secret(giant)) is [one] {
    one.owner().title
  } else {
    "the giants"
  }
}

// Giants that don't listen to each other may not know that they share the secret.
fn what_giants_suppose(giants: [Mind]) -> Text {
  [elephant, hippo] = giants else panic("there are two giants")
  if thinks_it_a_secret(elephant.picture_of(:hippo))
      and thinks_it_a_secret(hippo.picture_of(:elephant)) {
    return "Elephant thinks Hippo thinks it is a secret, and Hippo thinks Elephant does"
  }

  suppositions = giants.map(giant => {
    name = giant.owner().title
    if thinks_it_a_secret(giant) {
      "{name} thinks it is a secret"
    } else {
      "{name} has never found Hare out"
    }
  })

  suppositions.join(", and ")
}

pub fn close(ending: Ending, giants: [Mind]) -> List<Text> {
  match ending {
    :unfinished => [
      "In the night the rains came, and Hare's field was not ready for them. He had to "
        + "finish it himself, with his own four paws, and he has never quite got over it.",
      "MORAL: A ready tongue must still keep an eye on the sun.",
      "(Hare needed the stump pulled and both sides of the field cleared.)",
    ]
    :chased => [
      "So Hare had the finest field in the country, and never dared to stand still in it. "
        + "He farms it by moonlight, and that is why, to this day, a hare runs in zigzags and "
        + "sleeps with his eyes open.",
      "MORAL: The great may forgive being fooled, but never being seen to be.",
      "(The work is done, but a giant thought that Parrot knew. There are better endings.)",
    ]
    :unsuspected => [
      "So Hare planted his field, and the rains came, and neither giant ever found him "
        + "out. Elephant keeps to the forest and Hippo to the river to this day, each brooding "
        + "on what the other thinks.",
      "MORAL: Whoever glares at a neighbor forgets to look down.",
      "(A safe ending, but the giants never learn how clever Hare was. There is one better.)",
    ]
    :hushed_up => [
      "So Hare planted his field, and the rains came, and {who_keeps_quiet(giants)} walked past "
        + "it every day looking hard at the sky. It was the best trick ever played, and it vexed "
        + "Hare all his life that there was nobody to admire it.",
      "MORAL: Pride keeps a secret better than any promise.",
      "(A safe ending, but the tale is never told. There is one better.)",
    ]
    :legend => [
      "So Hare planted his field in peace, and the rains came. Everyone knows how it was "
        + "cleared, and everyone knows that everyone knows, except for two. "
        + "{what_giants_suppose(giants)}, and nobody has ever been brave enough to tell them. "
        + "And that is how this story came to you.",
      "MORAL: It is not what they know. It is what they think you know.",
      "(The field, a whole skin and the fame: this is the best of the endings.)",
    ]
  }
}
