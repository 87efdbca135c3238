#!/bin/sh
# Starts two classes at once in one folder, a hundred times. One is saved whole, and one is refused.
set -e
for class in a b; do
  seq -f "$class%g" 8 > $class.txt
  "$PROGRAM" --class $class.txt --seed 7 --sites 4 --out $class > /dev/null 2>&1
done

start() { timeout 60 "$PROGRAM" --class $1.txt --seed 7 --sites 4 --out set > $1.out 2> $1.err; }

for _ in $(seq 100); do
  start a & a=$!
  start b & b=$!
  a_code=0 b_code=0
  wait $a || a_code=$?
  wait $b || b_code=$?
  case $a_code$b_code in
    01) saved=a refused=b ;;
    10) saved=b refused=a ;;
    *) echo "They exited with $a_code and $b_code."; exit 1 ;;
  esac
  diff -r $saved set
  test ! -s $refused.out
  grep -q "Delete the old set" $refused.err
  rm -r set
done
