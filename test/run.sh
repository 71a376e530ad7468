#!/bin/sh
# Runs the built program, $PROGRAM, on the smallest useful show.
set -e

cat > show.json <<'END'
{
  "bands": [{ "from_mhz": 470.1, "to_mhz": 608 }],
  "occupied": [],
  "spacing_khz": {
    "transmitter": 350, "occupied": 250, "third_order": 100, "three_way": 50, "fifth_order": 50
  },
  "areas": ["Booth"],
  "in_range": [],
  "devices": [
    { "name": "Lead", "kind": "microphone", "area": "Booth",
      "tuning": { "from_mhz": 470, "to_mhz": 534, "step_khz": 125 } }
  ]
}
END

"$PROGRAM" show.json > sheets
grep -q '^Lead  *microphone  470.125' sheets
"$PROGRAM" - < show.json | diff sheets -
"$PROGRAM" --help | grep -q usage

# The file is empty when it's first checked, but by the time of the save it holds the sheets.
status=0
"$PROGRAM" show.json --save both > both 2> /dev/null || status=$?
test $status = 3
diff sheets both
