#!/bin/sh
# Tests the output and exit codes of the built program, $PROGRAM. It runs in an empty folder.
set -eu

# Runs a command, saves what it prints in the files out and err, and checks its exit code.
expect_exit() {
  expected_code=$1
  shift
  code=0
  "$@" > out 2> err || code=$?
  if [ "$code" != "$expected_code" ]; then
    echo "$*: expected exit code $expected_code, but got $code: $(cat err)"
    exit 1
  fi
}

expect_text() {
  grep -qF -- "$2" "$1" || { echo "expected '$2' in $1, but got: $(cat "$1")"; exit 1; }
}

cat > bindery.json <<'END'
{
  "max_thickness_mm": 30,
  "papers": { "bond": { "thickness_mm": 0.1, "black": 0.1, "color": 1 } },
  "foldout": { "thickness_mm": 0.5, "black": 2, "color": 4 },
  "covers": { "cloth": { "thickness_mm": 5, "price": 40 } },
  "lettering_per_character": 0.5
}
END

quote() { "$PROGRAM" pages.txt bindery.json --paper bond --cover cloth "$@"; }

expect_exit 2 quote
expect_text err 'no such file or folder'

printf '1-3 chapter\n4 color\n' > pages.txt
expect_exit 0 quote --copies 2
expect_text out 'Total for 2 copies'
expect_text out '82.20'

quote_to_full_disk() { quote > /dev/full; }
expect_exit 3 quote_to_full_disk
expect_text err 'the output is incomplete'

echo 1-501 > pages.txt
expect_exit 1 quote
expect_text err 'pages 1-501 have no chapter break'

# The longest page list, first as one volume for every 500 pages, and then as a single volume.
awk 'BEGIN { for (page = 1; page <= 1000000; page++) print page, (page % 2 ? "chapter" : "") }' > pages.txt
expect_exit 0 quote
expect_text out 'Volume 2000: pages 999501-1000000, 250 sheets'
expect_text out '130,000.00'

# Behind a title sheet there's room for only 249 of the thesis's sheets, so it takes more volumes.
expect_exit 0 quote --title-sheets --sheets
expect_text out '2009      1   title    blank'
expect_text out '502,008 x 0.10'
expect_text out '130,560.80'

# Filling each of those volumes in turn would leave the last with 8 sheets.
expect_text out 'Volume 2009: pages 999505-1000000, 249 sheets'

sed -i 's/"max_thickness_mm": 30/"max_thickness_mm": 10000/; s/"thickness_mm": 0.1,/"thickness_mm": 0.01,/' bindery.json
expect_exit 0 quote --sheets
expect_text out '500000  999999  1000000  chapter'
expect_text out 'Volume 1: pages 1-1000000, 500,000 sheets'

# The most sets, each of the longest page list. Half are one-sided, and take two volumes.
awk 'BEGIN {
  for (set = 1; set <= 20; set++) {
    printf "%s{\"name\": \"Set %d\", \"paper\": \"bond\", \"cover\": \"cloth\", \"one_sided\": %s}\n",
      (set == 1 ? "[" : ","), set, (set % 2 ? "true" : "false")
  }
  print "]"
}' > order.json
expect_exit 0 "$PROGRAM" pages.txt bindery.json --order order.json
expect_text out 'Volume 2: pages 500001-1000000, 500,000 sheets, 500,000 blank sides'
expect_text out 'Total for 20 copies'
expect_text out '1,501,200.00'

# A reader that stops early isn't a fault to report, but the exit code isn't 0 either.
{ quote --sheets 2> err || echo $? > code; } | head -n 1 > out
expect_text code 141
[ ! -s err ] || { echo "expected no message, but got: $(cat err)"; exit 1; }

expect_exit 0 "$PROGRAM" --help
expect_text out usage
