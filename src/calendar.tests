// Choosing a day.
import random
import ./days { random_day, wound_back }
import ./game { Game }
import ./narrator
import ./plans { good_day, good_plan }
import ./playing { played, reply, type_in }

const dawn = "[6:00, in the field. 36 moves until sunset.]"

test "the list of days marks the present one" {
  expect reply("days") == """
    The five days:
      1  The Tug-of-War (today)
      2  The Knot
      3  The Bird on the Stump
      4  The Open Secret
      5  Hippo Grows Wary
    """

  expect reply("day 4; days") == """
    The five days:
      1  The Tug-of-War
      2  The Knot
      3  The Bird on the Stump
      4  The Open Secret (today)
      5  Hippo Grows Wary
    """
}

expect reply("help").contains("""
    undo, again           take back a move, or the whole day
    days, day NUMBER      list the five days, or start one
  """)

test "a day opens with its heading, its story and the clock" {
  expect reply("day 1") == "DAY 1: THE TUG-OF-WAR\n{dawn}"
  expect reply(each("day 2", "Day 2.", " \"day  2\"\r")) == """
    DAY 2: THE KNOT
    Hare had tied the rope to the stump in the night, when nobody was looking.
    {dawn}
    """

  expect reply("day 3") == """
    DAY 3: THE BIRD ON THE STUMP
    That morning Parrot made herself at home in Hare's field, to see what he was up to.
    {dawn}
    """

  expect reply("day 4") == """
    DAY 4: THE OPEN SECRET
    The evening before, all three animals had found lion tracks and melon rinds at the waterhole, and had seen each other find them.
    {dawn}
    """

  expect reply("day 5") == """
    DAY 5: HIPPO GROWS WARY
    Hippo had stopped taking a hare's word for what was in another's head, and everyone knew it.
    {dawn}
    """
}

test "anything but one number from 1 to 5 starts no day" {
  wrong = each("", "0", "6", "-1", "2 3", "2.5", ".5", "two", "2 a", "2nd", "99999999999999999999")
  expect reply("river; day {wrong}") == "There are five days. Type \"days\" to see them."
  expect played("river; day {wrong}") == played("river")
}

test "a day starts afresh at any time, and undo and again stay inside it" {
  day = each(Day.all)
  start = each("", "day 4; forest; day 5; river;", good_day + "sunset;") + "day {day.number()};"
  expect played(start) == Game.new(day)
  expect played(start + "river; sunset; again") == Game.new(day)
  expect played(start + "river; undo; undo") == Game.new(day)
  expect reply(start + each("undo", "river; again; undo")) == "Nothing has happened yet."
}

test "the tale has the day's story between the prologue and the first move" {
  prologue = narrator.prologue.join("\n")
  expect reply("day 1; wait; tale") == "{prologue}\nHare washed his ears, and waited."
  expect reply("day 2; forest; again; wait; tale") == """
    {prologue}
    Hare had tied the rope to the stump in the night, when nobody was looking.
    Hare washed his ears, and waited.
    """
}

test "the best ending points to the next day, which isn't part of the tale" {
  won = good_day + "waterhole; hide parrot; sunset"
  expect reply(won).ends_with("""
    (The field, a whole skin and the fame: this is the best of the endings.)
    There is another tale of Hare. Type "day 2" to hear it.
    [The end. You can still ask why, hear the whole tale, undo, play again or quit.]
    """)
  expect reply(won + "; tale").ends_with("this is the best of the endings.)")
}

test "each later day spoils the usual way, but can be won" {
  day = each(Day.all[1..])
  start = "day {day.number()};"
  usual = played(start + good_day).world.work
  expect not usual.is_all_done()
  expect day is :open_secret or not usual.is_stump_out

  // Day 3's plan has hidden Parrot already.
  evening = if day is :bird { "sunset" } else { "waterhole; hide parrot; sunset" }
  won = start + good_plan(day) + evening
  expect played(won).world.ending() == :legend

  // After day 5 there's no next day to point to.
  pointer: Text = if day is :wary_hippo {
    ""
  } else {
    "There is another tale of Hare. Type \"day {day.number() + 1}\" to hear it.\n"
  }

  expect reply(won).contains(
    "(The field, a whole skin and the fame: this is the best of the endings.)\n{pointer}[The end."
  )
}

test "no other ending points to the next day" (seed: u32) {
  set_time_limit(120s)
  var game = random_day(seed, each(Day.all))
  told = type_in(edit game, "undo; sunset")
  expect told.contains("another tale")
    == (told.contains("the best of the endings") and game.world.day.number() < 5)
}

test "a day plays the same, word for word, whatever was played before it" (
  seed: u32,
  earlier: Day,
  undone: u8,
) {
  set_time_limit(120s)
  day = each(Day.all)
  var fresh = Game.new(:tug_of_war), worn = wound_back(random_day(seed, earlier), undone % 4)
  var rng = random.new(seed)
  var lines = "day {day.number()}; undo;"
  for line in good_day.split(';') { lines.add("{line}; {days.mischief(edit rng)}; hint;") }
  lines.add("sunset; why hippo; mind elephant; study parrot; tale; days; again; look")
  expect type_in(edit worn, lines) == type_in(edit fresh, lines)
}
