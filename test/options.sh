#!/bin/sh
# The built server exits with 2 for a bad or missing option, and names it.
set -e

expect_complaint_of() {
  option=$1
  shift
  status=0
  "$PROGRAM" "$@" 2> error.txt || status=$?
  test "$status" = 2
  grep -q -e "$option" error.txt
}

expect_complaint_of --minutes --listen "127.0.0.1:$PORT" --minutes 0
expect_complaint_of --minutes --listen "127.0.0.1:$PORT" --minutes 1441
expect_complaint_of --listen
