#!/bin/sh
# Runs the built program, $PROGRAM, in an empty folder.
set -eu

expect_text() {
  grep -qF -- "$1" out || { echo "expected '$1', but got: $(tail -n 40 out)"; exit 1; }
}

# Saves the love scene, starting from the rough cut.
"$PROGRAM" > out <<'LINES'
bin
who does the heroine love?
add 2b after 3c
drop 1b 9b
move 1a before 3c
screen
quit
LINES
expect_text 'The microphone comes to rest on his hair.'
expect_text 'The heroine is in love with the microphone.'
expect_text 'PRINT IT! The director weeps'

# The longest cut there is, with every belief explained.
{ echo order $(seq 14); echo screen; seq 80 | sed 's/^/why /'; } | "$PROGRAM" > out
expect_text 'Your cut (39 beats)'
expect_text '"Why what, dear?"'

# Plain questions about the longest cut, and why or why not.
{
  echo order $(seq 14)
  for who in heroine captain butler spaniel soup; do
    printf '%s\nwhy not\n' "does $who love him?" "is $who jealous of him?" "will $who marry him?" \
      "did $who steal the ring?" "is $who sad?" "does $who have the rose?" "what is $who holding?"
  done
} | "$PROGRAM" > out
expect_text '"Yes, dear."'
expect_text '"No, dear."'
expect_text ', and love takes 3."'

# What she made of each shot of the longest cut, and why.
{ echo order $(seq 14); printf 'what about %s?\nwhy\n' $(seq 15); } | "$PROGRAM" > out
expect_text '14b  The microphone hangs alone in the moonlight.'
expect_text 'I made nothing of it, dear.'

# A question of a megabyte.
{ yes 'well well' | head -n 100000 | tr '\n' ' '; echo 'who has the ring'; } | "$PROGRAM" > out
expect_text 'The ring passes from the captain to the butler. [3a 9b]'

# Lines of a megabyte that she turns away, and a run with a megabyte of dots.
many() { yes "$1" | head -n "$2" | tr -d '\n'; }
{
  many 'who loves? ' 100000; echo
  many "isn't it " 100000; echo 'who never loved'
  many 'the end ' 100000; echo 'who loves the vicar'
  printf 'is she'; many ' ' 1000000; echo 'angry? why not?'
  printf 'why 3a'; many . 1000000; echo 3c
  printf 'drop 3a'; many . 1000000; echo 3c
} | "$PROGRAM" > out
expect_text 'One question at a time, dear.'
expect_text 'Ask me what I saw, dear'
expect_text 'What vicar? I saw no vicar.'
expect_text 'all I saw in that face.'
expect_text 'The microphone comes into the picture.'
expect_text 'Your cut (6 beats): 1a-b 4a-b 9b 6a'

# Questions of a megabyte about the longest cut, and a move of every shot.
{
  echo order $(seq 14)
  printf 'what are '; many 'the dog, the soup and ' 50000; echo 'she holding'
  printf 'who is '; many 'his ' 250000; echo love
  many 'well ' 200000; echo 'did he say he loved the microphone'
  echo drop 3c-d; echo move $(seq 14 -1 1) first
} | "$PROGRAM" > out
expect_text 'The spaniel fishes the ring out of the soup.'
expect_text 'The captain is in love with the'
expect_text 'The captain swears undying love to the microphone.'
expect_text 'Your cut (37 beats): 14a-b 13a-b'
