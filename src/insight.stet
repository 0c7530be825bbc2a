// Shows the player what's inside an animal's head, and how it got there.
import ./beliefs { Source }
import ./chronicle { told_depth }
import ./deeds { Action, Deed }
import ./english { Voice, capitalized, in_thoughts_of, listed, present }
import ./mind { Mind }
import ./savanna { Animal }
import ./statements { Statement }

pub fn describe(mind: Mind) -> Text {
  owner = mind.owner()
  notions = (mind.notions(told_depth) + mind.gossip_beyond(told_depth)).sorted_by(
    notion => notion.statement.thinkers.size
  )
  if notions.is_empty() { return "Nothing has entered {owner.title}'s head today." }
  lines = notions.map(notion => {
    "  {present.say(notion.statement)} ({grounds(present, owner, notion.statement, notion.source)})"
  })

  "{owner.title} thinks:\n{lines.join("\n")}"
}

// Answers a question such as "does Elephant think Hippo thinks there is a lion?"
pub fn answer(mind: Mind, statement: Statement) -> Text {
  owner = mind.owner()
  opinion = mind.opinion(statement) else return "No. That has not entered {owner.title}'s head."
  held = Statement { ..statement, is_true: opinion.is_true }
  yes_or_no = if held == statement { "Yes" } else { "No" }
  sentence = capitalized(present.say(held.thought_by(owner)))
  "{yes_or_no}. {sentence} ({grounds(present, owner, held, opinion.source)})."
}

pub fn explain(deed: Deed) -> Text {
  doer = deed.doer()
  var lines: List<Text> = [
    "{doer.title} {did(doer, deed.urge.action)}, out of {deed.urge.drive.name}.",
  ]
  for reason in deed.urge.conditions {
    var line = "  {capitalized(english.held(doer, reason.statement, reason.is_believed))}"
    if reason.is_believed {
      opinion = deed.mind.opinion(reason.statement) else panic("a deed's reasons were believed")
      line.add(" ({grounds(in_thoughts_of(doer), doer, reason.statement, opinion.source)})")
    }

    lines.push(line + ".")
  }

  lines.join("\n")
}

fn did(doer: Animal, action: Action) -> Text {
  match action {
    :follow_hare(:hidden) => "crept after Hare"
    :follow_hare(_) => "went along with Hare"
    :go_home(_) => "went home"
    :raid(_) => "dug for melons"
    :bolt(_) => "bolted into the thorns"
    :take_rope(_) => "took the rope"
    :heave(_) => "pulled with all {doer.his} might"
    :go_to_drink => "went to drink"
    :close_the_day(:chase_hare) => "went after Hare"
    :close_the_day(:hush_it_up) => "hushed the matter up"
    :close_the_day(:feud) => "began a feud"
    :close_the_day(:sleep_soundly) => "left for supper, none the wiser"
    :close_the_day(:spread_the_tale) => "told everyone"
    :fly_to(giant) => "flew off to find {giant.animal.title}"
    :say(_, listener, statement) =>
      "told {listener.animal.title} that {in_thoughts_of(doer).say(statement)}"
    :disown(giant, fact) =>
      "told {giant.rival().animal.title} that {english.held(doer, fact.affirmed(), false)}"
  }
}

// `source` is how the owner thinks that the last of the statement's thinkers came by the belief.
fn grounds(voice: Voice, owner: Animal, statement: Statement, source: Source) -> Text {
  holder = statement.thinkers.last() else owner
  story = match source {
    :nature => return "{holder.he} always {if voice.is_past { "had" } else { "has" }}"
    :reported(teller) if teller == :animal(holder) => return "{holder.title} said so"
    :reported(teller) => return "on {teller.title()}'s word"
    :seen => "{holder.he} saw it"
    :sign(sign) => "{holder.he} saw {sign.title}"
    :caught_faking(sign) => "{holder.he} saw Hare fake {sign.title}"
    :told(teller) => "{holder.he} heard it from {teller.title()}"
    :caught_in(lie) => return "having found it false that {voice.say(lie)}"
    :concluded(premises) => return "since {listed(premises.map(premise => voice.say(premise)))}"
  }

  if statement.thinkers.is_empty() { return story }
  "{owner.title} was there when {story}"
}
