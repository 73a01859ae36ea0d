#!/bin/sh
# Runs the built program, $PROGRAM, on real files. It starts in an empty folder.
set -eu

# expect_exit CODE FOLDER [PROGRAM]
# Looks up the numbers in the file cards, saves what's printed in out and err, and checks the code.
expect_exit() {
  code=0
  CARD_RANGES=$2 "$PROGRAM" --program "${3:-consumer-only}" < cards > out 2> err || code=$?
  [ "$code" = "$1" ] || { echo "expected exit code $1, but got $code: $(cat err)"; exit 1; }
}

header=start,end,product,country,commercial
mkdir ranges
printf '%s\n4,4,Crédit,FR,no\n41234567890,41234567890,Fleet,GB,yes\n' "$header" > ranges/visa.csv
printf '412345678901\n4999999999999999999\n5123456789012345\n' > cards

expect_exit 1 ranges
{
  printf 'product=Fleet\tcountry=GB\tcommercial=yes\tfee_class=non-qualified\n'
  printf 'product=Crédit\tcountry=FR\tcommercial=no\tfee_class=consumer\n'
  printf 'error=no_range\n'
} | diff - out
echo 'cardrange: line 3: no range contains this card' | diff - err

# A batch that can't be read, or whose answers are lost, doesn't pass for a finished one.
code=0
CARD_RANGES=ranges "$PROGRAM" --program general < ranges > out 2> err || code=$?
[ "$code" = 2 ]
diff /dev/null out
echo "cardrange: \"standard input\": it's a folder" | diff - err

if [ -w /dev/full ]; then
  code=0
  head -1 cards | CARD_RANGES=ranges "$PROGRAM" --program general > /dev/full 2> err || code=$?
  [ "$code" = 101 ]
fi

# The ranges have to be in a folder.
expect_exit 2 cards
diff /dev/null out
echo "cardrange: CARD_RANGES: it can't be read" | diff - err

# A card number that's given as an argument isn't repeated.
expect_exit 2 ranges 4123456789012345
diff /dev/null out
echo 'cardrange: --program has to be one of general, consumer-only (see --help)' | diff - err

# Nor is one in a file that was left among the ranges.
printf '%s\n4123456789012345,4123456789012345,Visa,US,no\n' "$header" > ranges/cards.csv
expect_exit 2 ranges
diff /dev/null out
echo 'cardrange: "cards.csv": line 2: the start and the end need the same number of digits, from 1 to 11' |
  diff - err

# Nor is one in a file's name, or in the name of the folder.
rm ranges/cards.csv
printf '\377' > 'ranges/4123 4567 8901 2345.csv'
expect_exit 2 ranges
diff /dev/null out
echo "cardrange: \"#### #### #### ####.csv\": it isn't UTF-8" | diff - err

# The sandbox denies a link that leaves the folder.
ln -s ../cards ranges/0123456789012345.csv
expect_exit 2 ranges
diff /dev/null out
echo "cardrange: \"################.csv\": it can't be read" | diff - err

mkdir 4123456789012345
expect_exit 2 4123456789012345
diff /dev/null out
echo 'cardrange: CARD_RANGES: it has no .csv file with a range in it' | diff - err
