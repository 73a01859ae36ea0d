# cardrange
Says what kind of card a number belongs to: its product, its issuing country, whether it's commercial,
and its fee class on a merchant's program. It never prints the number. The ranges come from a Python
module, legacy/card_ranges.py, which runs in a sandbox and is only told how each number begins.

## Running it
Building needs Python 3.11 or later and a C compiler. Ship the whole of out/.

    stet release -o out/cardrange

    $ export CARD_RANGES=testdata/ranges
    $ echo '4484 0000 0000 0000' | out/cardrange --program consumer-only
    product=Visa Purchasing	country=US	commercial=yes	fee_class=non-qualified

It reads numbers of 12 to 19 digits from standard input, one on each line, and ignores spaces and
hyphens. It doesn't take them as arguments, which other users can see and shells keep in their history.
The ranges are loaded once, so give a batch to one run. Half a million ranges take about 5 seconds and
300 MB, and 100,000 cards then take about 2 seconds.

| `--program` | A consumer card's fee class | A commercial card's |
|-|-|-|
| `general` | `consumer` | `commercial` |
| `consumer-only` | `consumer` | `non-qualified`, the program's fallback |

Each line of input gets one line of output, with tabs between its fields. A refused card gets one of
these lines, with an explanation on standard error, and the run goes on.

| Line | Meaning |
|-|-|
| `error=bad_number` | The line is blank, or isn't a card number. |
| `error=no_range` | No range contains the card. |
| `error=tie` | Different products tie for the card's longest prefix. |
| `error=bad_answer` | The Python module failed, or returned a range that doesn't contain the card. |

It exits with 0 if every card was found, 1 if any was refused, and 2 if the options, the range files or
the input can't be used. It stops with 101 if output is lost, or at the next card if Python has died.

## Range files
Every `.csv` file in the folder `CARD_RANGES` is loaded, apart from hidden ones, and one bad row stops
the run. `start` and `end` have the same number of digits, from 1 to 11, which is the range's prefix
length. A range includes both. The files in testdata/ are made up.

    start,end,product,country,commercial
    4,4,Visa Classic,US,no
    448400,448699,Visa Purchasing,US,yes

## How sure it is
**Proved**
- Among the ranges that the module returns, the product is that of the longest prefix. A card is a tie
  exactly when different products share that length.
- A commercial card on a consumer-only program gets the program's fallback class, and no card gets the
  commercial class there. No other card is downgraded.
- A lookup tells the module only a number's first digits: as many as the module says its longest range
  has, and never all of them.

**Enforced by the compiler.** Once a line has been read as a card number, it's sealed. Code outside
src/card.stet can get at most its first 11 digits, and only the lookup may ask for those.

**Checked on every lookup.** Each range that the module returns contains the prefix, and doesn't start
after its end. Otherwise the whole answer is rejected.

**Only tested**
- The Python module: that it reads the files rightly, knows its longest range, and leaves out no match.
- The comparison that says whether a range contains a prefix.
- Reading numbers and printing answers, including that there's one answer for each line, and that no
  message repeats a line of input or a card number given as an argument.
