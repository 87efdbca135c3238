#!/bin/sh
# Runs the built program, $PROGRAM, in an empty folder.
set -e

# With no options, it saves in the working folder and lists what it saved.
"$PROGRAM" > listed
test -s listed
while read -r path; do grep -q '</svg>' "$path"; done < listed

# The largest puzzle comes out the same each time.
"$PROGRAM" --seed 9223372036854775807 --sites 8 --groups 7 --out one > /dev/null
"$PROGRAM" --seed 9223372036854775807 --sites 8 --groups 7 --out two/deeper > /dev/null
diff -r one two/deeper

"$PROGRAM" --help | grep -q usage
