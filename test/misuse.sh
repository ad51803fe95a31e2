#!/bin/sh
# A program that uses the package must only build if it settles each call exactly once.
set -e

mkdir -p tmp/misuse
trap 'rm -r tmp/misuse' EXIT

# Builds a program that places a call and then runs the given lines.
build() {
  cat > tmp/misuse/main.stet <<PROGRAM
import crew_rest

fn main() {
  var roster = crew_rest.Roster.new()
  roster.add_member("ada")
  call = roster.place_call("ada", at: 0)
  $1
}
PROGRAM
  stet build tmp/misuse/main.stet --dev -o tmp/misuse/main > tmp/misuse/log 2>&1
}

# Expects those lines to build, and to run to their end.
accepted() {
  build "$1" || { cat tmp/misuse/log; exit 1; }
  tmp/misuse/main
}

# Expects those lines to be refused with the given error.
refused() {
  if build "$2"; then
    echo "this shouldn't build: $2"
    exit 1
  fi
  grep -q "error: $1" tmp/misuse/log || { cat tmp/misuse/log; exit 1; }
}

settle='_ = roster.settle(take call, :accepted)'

accepted "$settle"
refused not-finished 'Console.print(call.member)'
refused not-finished "if call.at > 0 { $settle }"
refused not-finished "roster.add_member(\"ben\"); $settle"
refused use-after-move "$settle; $settle"
refused unmet-trait "_ = roster.settle(copy call, :declined); $settle"
refused not-yours 'crew_rest.PlacedCall { .. } = take call'

# Settling the call on a copy would leave it open in the roster itself. A roster can still be moved.
settle_on_other='_ = other.settle(take call, :accepted)'
use_roster='_ = roster.calls("ada")'

accepted "var other = roster; $settle_on_other"
refused unmet-trait "var other = copy roster; $settle_on_other"
refused use-after-move "var other = roster; $settle_on_other; $use_roster"
refused unmet-trait "var other = List.filled(2, roster).remove(0); $settle_on_other"
refused unmet-trait "var other = Frozen.of(roster).into_owned(); $settle_on_other"
