#!/bin/sh
# Tests the output and exit codes of the built program, $PROGRAM. It runs in an empty folder.
set -e

expect_exit() {
  expected_code=$1
  shift
  code=0
  "$PROGRAM" "$@" > stdout 2> stderr || code=$?
  if [ "$code" != "$expected_code" ]; then
    echo "$*: expected exit code $expected_code, but got $code: $(cat stderr)"
    exit 1
  fi
}

echo '{"min_width": 2, "textures": ["dots"]}' > embosser.json
echo '{"regions": [{"label": "a", "color": "red", "importance": 1}], "grid": ["a a", "a a"]}' > red.json

mkdir empty
expect_exit 0 red.json -e embosser.json -o empty
printf 'a a\na a\n' | diff - empty/regions.txt

expect_exit 0 red.json --embosser embosser.json --out new/
diff -r empty new

expect_exit 3 red.json -e embosser.json -o new
expect_exit 3 red.json -e embosser.json -o missing/new
grep -qF "can't write missing/new: no such file or folder" stderr
expect_exit 2 missing.json -e embosser.json -o other
test ! -e other

# The README's example.
examples=$(dirname "$0")/../examples
expect_exit 0 "$examples/harbor.json" --embosser "$examples/embosser.json" --out harbor
{ cat stdout; grep -A 3 -xF '3. mast (M)' harbor/key.txt; grep -A 1 '^\* gull' harbor/losses.txt; } > shown
diff - shown << 'END'
Picture 244 by 142 mm, on a sheet 297 by 420 mm. Key on 1 sheet.
3. mast (M)
   Texture 3, lines. Its color is dark brown. Essential. Thin parts are wider than in the original.
   From number 2, go left to the top center: row 5, column 10.
   On the sheet: 123 mm from the left, 185 mm from the top.
* gull (g): white, importance 2
  - 3 cells at the top left, rows 2 to 3, columns 3 to 5. A whole piece that was too narrow to feel. Now sky (s).
END
test -s harbor/picture.png
test -s harbor/key-1.png

expect_exit 0 --help
grep -q usage stdout
