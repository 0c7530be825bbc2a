#!/bin/sh
# Plays the built program, $PROGRAM, through pipes.
set -eu

expect_text() {
  tr '\n' ' ' < out | grep -qF -- "$1" || { echo "expected '$1' in: $(tail -40 out)"; exit 1; }
}

repeated() {
  awk -v count="$1" -v text="$2" 'BEGIN { for (i = 0; i < count; i++) printf "%s", text }'
}

# A whole day, to the best ending.
"$PROGRAM" > out <<'DAY'
stage rinds
go to the forest
hide Elephant
go to the river
tell Hippo that Elephant is weak
lead Hippo
go to the field
dismiss Hippo
go to the river
tell Hippo that Elephant thinks she is weak
tell Hippo that Elephant thinks there are melons
wait
challenge Hippo
go to the forest
challenge Elephant
go to the field
tie the rope to the stump
pull
go to the waterhole
hide Parrot
wait for sunset
help
study Elephant
mind Hippo
why Elephant
DAY
expect_text 'And so the stump was pulled.'
expect_text 'has only two ends'
expect_text 'this is the best of the endings'
expect_text 'Type "day 2" to hear it.'
if grep -E '^.{79}' out; then echo 'those lines are too wide'; exit 1; fi

# Each line is answered before the next is sent.
mkfifo typed
"$PROGRAM" < typed > out &
exec 3> typed
echo 'go river' >&3
tries=0
until grep -q 'Hippo was there' out; do
  tries=$((tries + 1))
  [ "$tries" -lt 300 ] || { echo 'no answer while the input was still open'; exit 1; }
  sleep 0.1
done
exec 3>&-
wait $!

# Bytes that aren't text, a very long line and a last line with no ending do no harm.
{ printf '\377\000\033[2J\r\n'; repeated 200000 'blah '; printf '\nlook'; } | "$PROGRAM" > out
expect_text "The storyteller doesn't follow"
expect_text 'Hare is in the field.'

# A thought can be a thousand minds deep.
chain=$(repeated 500 'elephant thinks hippo thinks ')
printf 'river\ntell hippo %s lion\ndoes hippo think %s lion\n' "$chain" "$chain" | "$PROGRAM" > out
expect_text 'Yes. Hippo thinks Elephant thinks Hippo thinks'

# An animal knows its own thought at that depth too.
printf 'river\ntell hippo %s lion\ntell hippo you think %s lion\n' "$chain" "$chain" | "$PROGRAM" > out
expect_text 'Hippo knew that already.'

# The evening before day 4 is in the picture at that depth, and so is Hippo's wariness on day 5.
printf 'day 4\ndoes hippo think %s lion\n' "$chain" | "$PROGRAM" > out
expect_text 'saw the lion tracks).'
printf 'day 5\nriver\ntell hippo %s lion\ndoes hippo think %s lion\n' "$chain" "$chain" | "$PROGRAM" > out
expect_text "No. That has not entered Hippo's head."

# Hare walks over by himself with a thought that deep, and one undo takes back both moves.
printf 'tell hippo %s lion\ndoes hippo think %s lion\nundo\nundo\n' "$chain" "$chain" | "$PROGRAM" > out
expect_text 'Hippo believed it.  [6:40, at the river. 34 moves until sunset.]  Yes.'
expect_text '[6:00, in the field. 36 moves until sunset.]  Nothing has happened yet.'

# Such a thought is believed with its thinker in sight, and refused with an aside or as a question.
printf 'lead elephant\ntell hippo %s lion\ndoes hippo think %s lion\n' "$chain" "$chain" | "$PROGRAM" > out
expect_text 'Yes. Hippo thinks Elephant thinks Hippo thinks'
printf 'tell hippo %s lion, not gone\ntell hippo %s lion?\nundo\n' "$chain" "$chain" | "$PROGRAM" > out
expect_text 'as deep as you like.  Nothing has happened yet.'
