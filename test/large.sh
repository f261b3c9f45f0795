#!/bin/sh
# Runs the built program on rules far larger than a university's, and adds up the printed awards.
set -eu

# Checks that the projects' rows and the printed remainder add up to the pool, and that no row's
# award is above its request or its cap.
check() {
  "$PROGRAM" "$1" > report
  tr -d , < report | awk -v pool="$2" -v projects="$3" '
    $1 == "project" || $1 == "group" {
      if ($6 > $3 || ($5 != "-" && $6 > $5)) { print "too much: " $0; bad = 1 }
      if ($1 == "project") { total += $6; rows++ }
    }
    $2 == "awarded" { awarded = $1; unspent = $4; exit }
    END { exit bad || rows != projects || total == 0 || total != awarded || total + unspent != pool }
  ' || { echo "the awards for $1 are wrong"; exit 1; }
}

# 100,000 projects in 1,000 capped groups, half of which overflow into a fund for the other half.
awk 'BEGIN {
  print "pool 400000000\nfloor 50 for newcomer"
  for (g = 0; g < 1000; g++) {
    print "group g" g " weight " (g % 7 + 1) " cap 500000" (g % 2 ? " overflow common" : "") " {"
    for (p = 0; p < 100; p++)
      print "project p" g "_" p " request " (g * 131 + p * 977) % 12000 (p % 9 ? "" : " tag newcomer")
    print "}"
  }
  print "fund common {"
  for (g = 0; g < 1000; g += 2) for (p = 0; p < 100; p++) print "to p" g "_" p " weight " (p % 5 + 1)
  print "}"
}' > wide.rules
check wide.rules 400000000 100000

# The deepest nesting, with a floor and a cap at every level.
awk 'BEGIN {
  print "pool 1000000000"
  for (g = 0; g < 100; g++) {
    print "group g" g " weight 99 floor " (100 - g) * 10000 " cap " (100 - g) * 9000000 " {"
    for (p = 0; p < 100; p++) print "project p" g "_" p " request " (g * 131 + p * 9770) % 900000
  }
  for (g = 0; g < 100; g++) print "}"
}' > deep.rules
check deep.rules 1000000000 10000

# The same depth with a route at every level, into a fund that fills the caps in one branch.
awk 'BEGIN {
  print "pool 1000000000"
  for (g = 0; g < 100; g++) {
    print "group s" g " weight 99 cap " (100 - g) * 900000 " overflow common {"
    print "project idle" g " request 5 overflow common\nproject busy" g " request 900000000"
  }
  for (g = 0; g < 100; g++) print "}"
  for (g = 0; g < 100; g++) {
    print "group g" g " weight 0 cap " (100 - g) * (100 - g) * 1009 " {"
    for (p = 0; p < 100; p++) print "project p" g "_" p " request " (g * 131 + p * 9770) % 900000
  }
  for (g = 0; g < 100; g++) print "}"
  print "fund common {"
  for (g = 0; g < 100; g++) for (p = 0; p < 100; p++) print "to p" g "_" p " weight " (p * 7919 + 1)
  print "}"
}' > funded.rules
check funded.rules 1000000000 10200
