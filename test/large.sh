#!/bin/sh
# Runs the built program on rules far larger than a university's, and adds up the printed awards.
set -eu

# Checks that the projects' rows and the printed remainder add up to the pool, and that no row's
# award is above its request or its cap.
check() {
  "$PROGRAM" "$1" > report
  tr -d , < report | awk -v pool="$2" -v projects="$3" '
    $1 == "project" || $1 == "group" {
      if ($6 > $3 || ($5 != "-" && $6 > $5)) { print "too much: " $0; bad = 1 }
      if ($1 == "project") { total += $6; rows++ }
    }
    $2 == "awarded" { awarded = $1; unspent = $4; exit }
    END { exit bad || rows != projects || total == 0 || total != awarded || total + unspent != pool }
  ' || { echo "the awards for $1 are wrong"; exit 1; }
}

# 100,000 projects in 1,000 capped groups, half of which overflow into a fund for the other half.
awk 'BEGIN {
  print "pool 400000000\nfloor 50 for newcomer"
  for (g = 0; g < 1000; g++) {
    print "group g" g " weight " (g % 7 + 1) " cap 500000" (g % 2 ? " overflow common" : "") " {"
    for (p = 0; p < 100; p++)
      print "project p" g "_" p " request " (g * 131 + p * 977) % 12000 (p % 9 ? "" : " tag newcomer")
    print "}"
  }
  print "fund common {"
  for (g = 0; g < 1000; g += 2) for (p = 0; p < 100; p++) print "to p" g "_" p " weight " (p % 5 + 1)
  print "}"
}' > wide.rules
check wide.rules 400000000 100000

# The same with 20 budgets to share out, and 10,000 reserves that use up the pool.
awk '{ print } END {
  for (f = 0; f < 20; f++) print "fund voted" f " budget 1000000 {\nto g" f "\n}"
  for (f = 0; f < 10000; f++) print "fund reserve" f " budget 40000"
}' wide.rules > budgets.rules
check budgets.rules 400000000 100000
[ "$(grep -Ec '^pool sets aside .* for (voted|reserve)' report)" = 10020 ] ||
  { echo "a budget has no line in Rounds"; exit 1; }

# The deepest nesting, with a floor and a cap at every level.
awk 'BEGIN {
  print "pool 1000000000"
  for (g = 0; g < 100; g++) {
    print "group g" g " weight 99 floor " (100 - g) * 10000 " cap " (100 - g) * 9000000 " {"
    for (p = 0; p < 100; p++) print "project p" g "_" p " request " (g * 131 + p * 9770) % 900000
  }
  for (g = 0; g < 100; g++) print "}"
}' > deep.rules
check deep.rules 1000000000 10000

# The same depth with a route at every level, into a fund that fills the caps in one branch.
awk 'BEGIN {
  print "pool 1000000000"
  for (g = 0; g < 100; g++) {
    print "group s" g " weight 99 cap " (100 - g) * 900000 " overflow common {"
    print "project idle" g " request 5 overflow common\nproject busy" g " request 900000000"
  }
  for (g = 0; g < 100; g++) print "}"
  for (g = 0; g < 100; g++) {
    print "group g" g " weight 0 cap " (100 - g) * (100 - g) * 1009 " {"
    for (p = 0; p < 100; p++) print "project p" g "_" p " request " (g * 131 + p * 9770) % 900000
  }
  for (g = 0; g < 100; g++) print "}"
  print "fund common {"
  for (g = 0; g < 100; g++) for (p = 0; p < 100; p++) print "to p" g "_" p " weight " (p * 7919 + 1)
  print "}"
}' > funded.rules
check funded.rules 1000000000 10200

# The deepest nesting again, where every floor has to pass a weight of 0 at every other level.
awk 'BEGIN {
  print "pool 1000000000"
  for (g = 0; g < 100; g++) {
    print "group g" g " weight " g % 2 " floor " (100 - g) * 200000 " {"
    for (p = 0; p < 100; p++)
      print "project p" g "_" p " weight " (g < 99 ? 0 : p % 3) " request " (g < 99 ? 9 : 900000)
  }
  for (g = 0; g < 100; g++) print "}"
}' > floors.rules
check floors.rules 1000000000 10000

# 50,000 groups that are each offered exactly their cap, or a credit more, and overflow part of it.
for share in 500 501; do
  awk -v share=$share 'BEGIN {
    print "pool " share * 50001 "\nproject c request 1000000\nfund spare"
    for (g = 0; g < 50000; g++) {
      print "group g" g " cap 500 {\nproject a" g " request 50 overflow spare"
      print "project b" g " request 1000\n}"
    }
  }' > ties.rules
  check ties.rules $((share * 50001)) 100001
  [ "$(grep -c 'part of which overflowed' report)" = $(((share - 500) * 50000)) ] ||
    { echo "the wrong caps are blamed when each is offered $share"; exit 1; }
done

# Checks that every project has its minimum or nothing, or is said to be kept for a floor, and that
# at least 200 are left out, each with its line.
check_minimums() {
  "$PROGRAM" "$1" > report
  tr -d , < report | awk '
    $1 == "project" && $7 > 0 && $4 != "-" && $7 < $4 { below[$2] = 1 }
    $1 == "project" && $9 == "minimum" { out[$2] = 1; left_out++; if ($7 > 0) bad = 1 }
    $3 == "kept" { delete below[$1] }
    $3 == "left" { delete out[$1] }
    $1 == "Rounds" { exit }
    END {
      for (name in below) bad = 1
      for (name in out) bad = 1
      exit bad || left_out < 200
    }
  ' || { echo "the minimums for $1 are wrong"; exit 1; }
}

# 2,000 projects with minimums, in groups with floors, caps and routes to a fund.
awk 'BEGIN {
  print "pool 4500000\nfloor 50 for newcomer\nminimum 25% each"
  for (g = 0; g < 40; g++) {
    print "group g" g " weight " (g % 7 + 1) " floor 20000 cap 170000 overflow common {"
    for (p = 0; p < 50; p++)
      print "project p" g "_" p " request " (g * 131 + p * 977) % 12000 (p % 9 ? "" : " tag newcomer")
    print "}"
  }
  print "fund common {\nto pool\n}"
}' > minimums.rules
check_minimums minimums.rules

# As many at the deepest nesting, with a cap at every level and a floor at every tenth.
awk 'BEGIN {
  print "pool 4200000\nminimum 25% each"
  for (g = 0; g < 100; g++) {
    floor = g % 10 ? 0 : (100 - g) * 1000
    print "group g" g " weight " (100 - g) * 20 " floor " floor " cap " (100 - g) * 50000 " {"
    for (p = 0; p < 20; p++) print "project p" g "_" p " request " (g * 131 + p * 977) % 12000
  }
  for (g = 0; g < 100; g++) print "}"
}' > deep_minimums.rules
check_minimums deep_minimums.rules
