#!/bin/sh
# A program that uses the package must only build if it settles each call exactly once, and leaves
# the roster's records to the roster.
set -e

mkdir -p tmp/misuse
trap 'rm -r tmp/misuse' EXIT

# Builds a program that places a call and then runs the given lines.
build() {
  cat > tmp/misuse/main.stet <<PROGRAM
import crew_rest

fn main() {
  var roster = crew_rest.Roster.new()
  roster.add_member("ada")
  call = roster.place_call("ada", at: 0)
  $1
}
PROGRAM
  stet build tmp/misuse/main.stet --dev -o tmp/misuse/main > tmp/misuse/log 2>&1
}

# Expects those lines to build, and to run to their end.
accepted() {
  build "$1" || { cat tmp/misuse/log; exit 1; }
  tmp/misuse/main
}

# Expects those lines to be refused with the given error.
refused() {
  if build "$2"; then
    echo "this shouldn't build: $2"
    exit 1
  fi
  grep -q "error: $1" tmp/misuse/log || { cat tmp/misuse/log; exit 1; }
}

settle='_ = roster.settle(take call, :accepted)'

accepted "$settle"
refused not-finished 'Console.print(call.member)'
refused not-finished "if call.at > 0 { $settle }"
refused not-finished "roster.add_member(\"ben\"); $settle"
refused use-after-move "$settle; $settle"
refused unmet-trait "_ = roster.settle(copy call, :declined); $settle"
refused not-yours 'crew_rest.PlacedCall { .. } = take call'

# Settling the call on a copy would leave it open in the roster itself. A roster can still be moved.
settle_on_other='_ = other.settle(take call, :accepted)'
use_roster='_ = roster.calls("ada")'

accepted "var other = roster; $settle_on_other"
refused unmet-trait "var other = copy roster; $settle_on_other"
refused use-after-move "var other = roster; $settle_on_other; $use_roster"
refused unmet-trait "var other = List.filled(2, roster).remove(0); $settle_on_other"
refused unmet-trait "var other = Frozen.of(roster).into_owned(); $settle_on_other"

# A call can't be lost inside something that holds it.
refused not-finished 'var ringing = List<crew_rest.PlacedCall>(); ringing.push(take call)'
refused not-finished 'var ringing: crew_rest.PlacedCall? = take call; ringing = none'

# A call can be read, but not changed into another one, and only a roster can make one.
settle_held='_ = roster.settle(take held, :accepted)'
forged='crew_rest.PlacedCall { member: "ada", at: 0, index: 0 }'

accepted "var held = take call; _ = (held.member.size, held.at); $settle_held"
refused private-field "var held = take call; held.at = 1; $settle_held"
refused private-field "var held = take call; held.member = \"ben\"; $settle_held"
refused private-field "var held = take call; held.index = 1; $settle_held"
refused private-field "$settle; held = $forged; $settle_held"

# Only the roster's methods can change its members, and a rest can't be changed or made up.
get_rest='roster.start_rest("ada", 0, 600); var rest = roster.rest("ada") else panic("no rest")'

accepted "$settle; $get_rest; rest = roster.rest(\"ada\") else rest; _ = (rest.start, rest.minimum)"
refused private-field "$settle; $get_rest; rest.start = -1; _ = rest.end()"
refused private-field "$settle; $get_rest; rest.minimum = 1; _ = rest.end()"
refused not-public "$settle; _ = crew_rest.Rest.of(0, 1)"
refused private-field "$settle; roster.members.clear()"
