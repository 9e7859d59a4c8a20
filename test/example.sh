#!/bin/sh
# Trims a full-HD recording of the example, and compares every survivor with its recorded picture.
set -eu

python3 "$(dirname "$0")/../example/record.py" crm 1920 1080 10
"$PROGRAM" pack crm --out whole.demo > /dev/null
"$PROGRAM" trim whole.demo --cut billing --cut extra-0 --cut extra-7 --out client.demo > report
grep -q '^Kept 33 of 41 screens, in .* bytes, down from' report
grep -qx 'No dead ends.' report

for picture in crm/*.ppm; do
  screen=$(basename "$picture" .ppm)
  case $screen in
    billing* | extra-0* | extra-7*)
      if "$PROGRAM" draw client.demo "$screen" --out drawn.ppm 2> /dev/null; then
        echo "$screen survived"
        exit 1
      fi ;;
    *)
      "$PROGRAM" draw client.demo "$screen" --out drawn.ppm
      cmp drawn.ppm "$picture" ;;
  esac
done

# Only billing's prices have this color. A run stores it as blue, green and red.
python3 - <<'END'
secret = bytes.fromhex("5713d1")
assert secret in open("whole.demo", "rb").read()
assert secret not in open("client.demo", "rb").read()
END
