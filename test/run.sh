#!/bin/sh
# Runs the built program on searches whose answers are published.
set -eu
project=$(dirname "$0")/..

expect_output() {
  expected=$1
  shift
  timeout 120 "$PROGRAM" "$@" > out
  [ "$(xargs < out)" = "$expected" ] || { echo "$*: expected $expected, but got $(cat out)"; exit 1; }
}

expect_output "final nodes=75690367 tilings=12988816" \
  run -s dominoes "$PROGRAM" tile "$project/puzzles/dominoes.txt"
expect_output "final nodes=75690367 tilings=12988816" status dominoes

for jobs in 1 64; do
  expect_output "final nodes=9016271 tilings=520" \
    run -s "scott$jobs" -j $jobs --wrap-up 50ms "$PROGRAM" tile "$project/puzzles/pentominoes.txt"
done

# With its patch this board is square, but the gap is still filled along its own short side.
{
  echo board
  yes '###############' | head -n 11
  yes '...............' | head -n 4
  sed -n '/^tile/,$p' "$project/puzzles/pentominoes.txt"
} > gap.txt
expect_output "final nodes=1789678 tilings=1472" run -s gap "$PROGRAM" tile gap.txt

expect_output "final solutions=724" \
  run -s queens -j 3 --wrap-up 100ms python3 "$project/examples/queens.py" 10

# An earlier version saved this unfinished search, which has to resume to the same total.
mkdir earlier
cp "$project/test/earlier/resume.jsonl" earlier
expect_output "final nodes=75690367 tilings=12988816" \
  run -s earlier --new-command "$PROGRAM" tile "$project/puzzles/dominoes.txt"

# It can be redone too.
cp "$project/test/earlier/resume.jsonl" earlier
expect_output "partial nodes>=20916984 tilings>=3471596" redo earlier /1/0
expect_output "partial" redo earlier /
expect_output "final nodes=75690367 tilings=12988816" \
  run -s earlier --new-command "$PROGRAM" tile "$project/puzzles/dominoes.txt"

# These lines are longer than a pipe holds, and a wrap-up is sent while one is still being written.
cat > deep.py <<'END'
import sys, time
deep = "/7" * 200_000
print("ready deep", flush=True)
assert input() == "search /" and input() == "wrap-up"
print(f"give {deep}\ndone / a=1", flush=True)
time.sleep(0.5)
assert input() == f"search {deep}" and input() == "wrap-up"
print(f"give\ndone {deep} a=2", flush=True)
sys.stdin.read()
END
expect_output "final a=3" run -s deep -j 1 --attempts 1 --wrap-up 10ms python3 deep.py
