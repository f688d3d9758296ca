#!/bin/sh
# Tries the built program, $PROGRAM, in an empty folder.
set -e

"$PROGRAM" --help | grep -q usage
"$PROGRAM" --grade hard --seed 18446744073709551615 > largest.svg
grep -q 'hard, seed 18446744073709551615' largest.svg

# A page that can't be written is reported.
status=0
"$PROGRAM" >&- 2> errors.txt || status=$?
test "$status" = 1
grep -q '^robot-dog: ' errors.txt

# The digits have to be just these. src/half_saved.tests says where they come from.
half_saved=.puzzles.html.acff929e736ae5f9.saving~

# A half-saved file is removed without being written to, so any other name for it keeps its contents.
echo mine > notes.txt
mkdir class
ln notes.txt "class/$half_saved"
"$PROGRAM" --set easy=1 --out class > list.txt
test ! -e "class/$half_saved"
grep -qx mine notes.txt

# A symbolic link or a folder with that name isn't ours. It stays, and the save fails and names it.
mkdir -p linked "nested/$half_saved"
ln -s ../notes.txt "linked/$half_saved"
cp notes.txt "nested/$half_saved"
for folder in linked nested; do
  status=0
  "$PROGRAM" --set easy=1 --out "$folder" 2> errors.txt || status=$?
  test "$status" = 1
  grep -qF "$half_saved" errors.txt
done
grep -qx mine "linked/$half_saved"
grep -qx mine "nested/$half_saved/notes.txt"
