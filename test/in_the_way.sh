#!/bin/sh
# Gives the name of a class set's file to things that mustn't be followed or read.
set -e
echo Ada > list.txt
"$PROGRAM" --class list.txt --seed 7 --out real > /dev/null
keys=class-7-6x5-keys.html

for make in "ln -s ../real/$keys" "ln -s missing" mkfifo; do
  mkdir set
  $make set/$keys
  code=0
  timeout 60 "$PROGRAM" --class list.txt --seed 7 --out set > printed 2> message || code=$?
  test $code = 1
  test ! -s printed
  grep -q "$keys.*Delete the old set" message
  test "$(ls -A set)" = $keys
  rm -r set
done
