#!/bin/sh
# Plays whole games through the built program, $PROGRAM, and audits what it prints.
set -eu

"$PROGRAM" --help | grep -q usage

# Each year deals its clutches around the pools. Orders for more than there are get refused.
for year in $(seq 20); do
  for round in $(seq 7); do printf 'lay %s\n' hoofprint rut claypan wallow sedge lily; done
  printf 'next 16\n\n'
done > orders

# These deal the same way, and call three of the pools every week.
for week in $(seq 340); do
  for round in $(seq 7); do printf 'lay %s\n' hoofprint rut claypan wallow sedge lily; done
  printf 'call %s\n' rut sedge lily
  echo next
done > calls

# Plays this seed with the orders on standard input.
audit() {
  seed=$1
  "$PROGRAM" --seed "$seed" --years 20 > game
  tail -n 1 game | grep -q "use --seed $seed"
  tr -d , < game | awk -v seed="$seed" '
    function fail(why) { print "seed " seed ", line " NR ": " why; exit 1 }

    # The ledger adds up to the eggs that the year began with, which last year promised.
    /^The frogs have/ { given = $4; if (promised && given != promised) fail("wrong egg count") }
    /^The new frogs will lay/ { promised = $6 }
    /^Of this year/ { in_ledger = 1; total = 0; next }
    in_ledger && NF { total += $1; if (/as frogs/) frogs -= $1; next }
    in_ledger {
      in_ledger = 0
      if (total != given) fail("the ledger has " total " of " given " eggs")
      if (frogs != 0) fail("the weekly reports and the ledger disagree on the frogs")
    }

    / out!|^Called out of/ {
      for (at = 1; at <= NF; at++) if ($at ~ /^frogs?$/) {
        frogs += $(at - 1)
        if ($(at + 2) + 0 < 200) fail("a frog is under 200 mg")
      }
    }
    length > 79 { fail("the line is too wide") }
  '
}

for seed in $(seq 30); do
  audit "$seed" < orders
  audit "$seed" < calls
  grep -q '^Called out of' game
done

# Bytes that aren't text, and a very long line, are only mistakes.
{ printf '\377\000\n'; head -c 20000000 /dev/zero | tr '\0' x; printf '\nquit\n'; } \
  | "$PROGRAM" --seed 1 > game
test "$(grep -c "isn't a command" game)" = 2

# So are very long jobs, and of 100,000 more only two are done.
{
  for start in 'dig ' 'dam lily '; do
    printf %s "$start"; head -c 20000000 /dev/zero | tr '\0' x; echo
  done
  yes 'dig lily' | head -n 100000
} | "$PROGRAM" --seed 1 > game
test "$(grep -c '^Name ' game)" = 2
test "$(grep -c '^Dug: ' game)" = 2
test "$(grep -c 'no jobs left' game)" = 99998

# A very long call is a mistake too, and of 100,000 more only the first brings out any frogs.
# Each tells of the same tadpoles that stay.
{
  printf 'lay lily\nlay sedge 5\nnext 6\ncall '; head -c 20000000 /dev/zero | tr '\0' x; echo
  yes 'call sedge' | head -n 100000
} | "$PROGRAM" --seed 2 > game
test "$(grep -c '^Name one pool, as in: call lily' game)" = 1
test "$(grep -c '^Called out of Sedge' game)" = 1
test "$(grep -c '^No frogs come out of Sedge' game)" = 99999
test "$(grep -c '^Too small to leave: 184 tadpoles of 61-197 mg' game)" = 100000
