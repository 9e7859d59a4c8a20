#!/bin/sh
# Tests the output and exit codes of the built program, $PROGRAM. It runs in an empty folder.
set -eu

# Runs a command, saves what it prints in the files out and err, and checks its exit code.
expect_exit() {
  expected_code=$1
  shift
  code=0
  "$@" > out 2> err || code=$?
  if [ "$code" != "$expected_code" ]; then
    echo "$*: expected exit code $expected_code, but got $code: $(cat err)"
    exit 1
  fi
}

expect_text() {
  grep -qF -- "$2" "$1" || { echo "expected '$2' in $1, but got: $(cat "$1")"; exit 1; }
}

mkdir tour
printf 'P6\n1 1\n255\nabc' > tour/a.ppm
echo '{"screens": [
  {"name": "a", "picture": "a.ppm", "ending": true},
  {"name": "secret", "picture": "a.ppm", "features": ["x"]}]}' > tour/tour.json
expect_exit 0 "$PROGRAM" pack tour --out whole.demo
expect_exit 0 "$PROGRAM" draw whole.demo a --out a.ppm
cmp a.ppm tour/a.ppm

# A link is another name for the original, whichever of the two is the output.
cp whole.demo original
ln -s whole.demo symbolic
ln whole.demo hard
for link in symbolic hard; do
  expect_exit 2 "$PROGRAM" trim whole.demo --cut x --out "$link"
  expect_text err 'would overwrite'
  expect_exit 2 "$PROGRAM" trim "$link" --cut x --out whole.demo
  expect_text err 'would overwrite'
done
cmp whole.demo original

# The report names the removed screens, so a demo is never written to the same place.
for stdout in /dev/stdout /dev/fd/1 out; do
  for command in 'trim whole.demo --cut x' 'pack tour'; do
    expect_exit 2 "$PROGRAM" $command --out "$stdout"
    expect_text err 'where the report is printed'
    cmp out /dev/null
  done
done
"$PROGRAM" trim whole.demo --cut x --out /dev/stdout 2> err | cmp - /dev/null
expect_text err 'where the report is printed'

# Both may be thrown away, to see if a cut is allowed. And draw prints no report.
"$PROGRAM" trim whole.demo --cut x --out /dev/null > /dev/null
"$PROGRAM" draw whole.demo a --out /dev/stdout | cmp - tour/a.ppm

# A report that's saved to standard output is there once, and is never just added to an older one.
trim='trim whole.demo --cut x --out client.demo'
"$PROGRAM" $trim > printed
for stdout in /dev/stdout /dev/fd/1 out; do
  expect_exit 0 "$PROGRAM" $trim --report "$stdout"
  cmp out printed
  code=0
  "$PROGRAM" $trim --report "$stdout" >> out 2> err || code=$?
  [ "$code" = 3 ]
  expect_text err "$stdout: it's standard output too"
  cat printed printed | cmp - out
done
"$PROGRAM" $trim --report /dev/stdout 2> err | cmp - printed
cmp err /dev/null
"$PROGRAM" trim whole.demo --cut x --out /dev/null --report /dev/null > /dev/null
expect_exit 0 "$PROGRAM" trim whole.demo --cut x --out /dev/null --report /dev/null
cmp out printed

# No link gets the report into either demo, even one that leads nowhere until the demo is written.
for link in symbolic hard; do
  expect_exit 3 "$PROGRAM" $trim --report "$link"
  expect_text err "$link: --report would overwrite the original demo"
done
cmp whole.demo original
ln -s new.demo early
for names in '--out new.demo --report early' '--out early --report new.demo'; do
  expect_exit 3 "$PROGRAM" trim whole.demo --cut x $names
  expect_text err "would overwrite the client's demo"
  cmp new.demo client.demo
  rm new.demo
done

# Nor does any name get it into a third demo.
cp original other
ln -s other other-symbolic
ln other other-hard
for file in other other-symbolic other-hard /dev/fd/3; do
  expect_exit 3 "$PROGRAM" $trim --report "$file" 3>> other
  expect_text err "$file: --report would overwrite a demo"
  cmp out printed
  cmp "$file" original 3< other
done

# A pipe isn't read to see if it's a demo, which would wait forever.
timeout 10 "$PROGRAM" $trim --report /dev/stderr 2>&1 > /dev/null | cmp - printed
mkfifo pipe
expect_exit 3 timeout 10 "$PROGRAM" $trim --report pipe
cmp out printed

# FILE may be in any folder, and a FILE that can't be used stops nothing else.
mkdir elsewhere
ln -s elsewhere/linked.txt linked
for file in "$(pwd -P)/elsewhere/a b.txt" tour/../elsewhere/.hidden ./- linked; do
  expect_exit 0 "$PROGRAM" $trim --report "$file"
  cmp "$file" printed
done
ln -s loop loop
for file in missing/report missing/ tour whole.demo/report loop "$(printf %0300d 0)" /dev/full; do
  expect_exit 3 "$PROGRAM" trim whole.demo --cut x --out new.demo --report "$file"
  expect_text err "$file"
  cmp out printed
  cmp new.demo client.demo
  rm new.demo
done

# The saved report is whole, even if the printed one is lost or nobody reads it.
code=0
"$PROGRAM" $trim --report full.txt > /dev/full 2> err || code=$?
[ "$code" = 3 ]
cmp full.txt printed
python3 - "$PROGRAM" $trim --report unread.txt <<'END'
import os, subprocess, sys

reader, writer = os.pipe()
os.close(reader)
assert subprocess.run(sys.argv[1:], stdout=writer).returncode != 0
END
cmp unread.txt printed

# Printing into the original would damage it.
code=0
"$PROGRAM" $trim >> whole.demo 2> err || code=$?
cmp whole.demo original
[ "$code" = 2 ]
expect_text err 'whole.demo: standard output would be printed into it'

# A picture's whole path will do, but no path or link may lead out of the folder.
pack_picture() {
  echo '{"screens": [{"name": "a", "picture": "'"$2"'"}]}' > tour/tour.json
  expect_exit "$1" "$PROGRAM" pack tour --out one.demo
}

ln -s .. tour/up
pack_picture 0 "$(pwd -P)/tour/a.ppm"
pack_picture 2 "$(pwd -P)/a.ppm"
expect_text err "isn't inside the folder"
for picture in ./up/a.ppm "$(pwd -P)/tour/up/a.ppm"; do
  pack_picture 2 "$picture"
  expect_text err 'access is denied'
done

expect_exit 2 "$PROGRAM" show missing
expect_text err 'no such file or folder'

expect_exit 0 "$PROGRAM" --help
expect_text out usage
