#!/bin/sh
# Runs the built player against the built server.
set -e

"$PROGRAM" --listen "127.0.0.1:$PORT" --minutes 2 > server.txt &
server=$!
"$PROGRAM" --listen "127.0.0.1:$((PORT + 1))" --minutes 10 > longer.txt &
longer=$!
trap 'kill $server $longer' EXIT

# Waits up to 20 seconds for a file to hold some text.
wait_for() {
  for _ in $(seq 200); do
    if grep -qs "$2" "$1"; then return 0; fi
    sleep 0.1
  done
  echo "$1 never said: $2" >&2
  return 1
}

wait_for server.txt listening
{
  printf 'seek 49\nstep back\nstep back\nplay -12\n'
  wait_for seen.txt ended
} | "$BIN/watch" --server "127.0.0.1:$PORT" --rate 1000000 > seen.txt

frames=$(awk '$2 == "frame" { printf "%s ", $3 }' seen.txt)
test "$frames" = "0 49 48 47 36 24 12 0 "

# A typing slip is reported, and the review goes on from the same frame.
{
  printf 'seek 1007\nstep bak\nstep back\n'
  wait_for slip.txt "  frame 1006"
} | "$BIN/watch" --server "127.0.0.1:$PORT" --rate 40000 > slip.txt

said=$(grep -o "  frame [0-9]*\|that's not a command" slip.txt | tr -s ' \n' ' ')
test "$said" = " frame 0 frame 1007 that's not a command frame 1006 "

# A member finds a shot and loops it, and is told plainly what can't be done.
{
  printf 'loop 1\nshot 3\nloop 1 60 50\nloop 6\n'
  wait_for loop.txt "  frame 936"
  printf 'shot 2\nplay 24 to 464\n'
  wait_for loop.txt ended
} | "$BIN/watch" --server "127.0.0.1:$PORT" --rate 100000 > loop.txt

grep -q "no such shot: the match has 10" loop.txt
grep -q "shot 3 of 10, frames 861 to 938" loop.txt
grep -q "that stretch is too short or too large to loop" loop.txt
grep -q "looping 1 frame in 6 from 864 to 936, about 0.9 s to load" loop.txt
grep -q "ended at frame 456" loop.txt

# A loop's loading time is worked out from the rate that was stated last.
{
  printf 'rate 50000\nloop 6 861 938\nrate 9999999\n'
  wait_for rate.txt "  frame 936"
} | "$BIN/watch" --server "127.0.0.1:$PORT" --rate 100000 > rate.txt

grep -q "rate is now 50000 bytes a second  " rate.txt
grep -q "looping 1 frame in 6 from 864 to 936, about 2.2 s to load" rate.txt
grep -q "rate is now 4000000 bytes a second, going on with 1 frame in 6" rate.txt

# It goes by the rate that the server uses, where more than that was stated.
wait_for longer.txt listening
{
  printf 'loop 1 0 1500\n'
  wait_for capped.txt looping
} | "$BIN/watch" --server "127.0.0.1:$((PORT + 1))" --rate 99999999 --memory 9999999 > capped.txt

grep -q "looping 1 frame in 1 from 0 to 1500, about 0.4 s to load" capped.txt

# A player that's too small is told what it needs, and fails though its input is still open.
status=0
wait_for small_error.txt closed |
  "$BIN/watch" --server "127.0.0.1:$((PORT + 1))" --memory 1000 > small.txt 2> small_error.txt ||
  status=$?
test "$status" = 1
grep -q "104073 bytes of memory needed" small.txt

# A folder can't be read, so none of the commands are sent.
status=0
"$BIN/watch" --server "127.0.0.1:$PORT" < . > /dev/null 2> error.txt || status=$?
test "$status" = 1
grep -q "standard input" error.txt
