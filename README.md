# cardrange
Says what kind of card a number belongs to: its product, its issuing country, whether it's commercial,
and its fee class on a merchant's program. It never prints the number. The ranges come from a Python
module, legacy/card_ranges.py, which runs in a sandbox and is only told how each number begins.

## Running it
Building needs Python 3.11 or later and a C compiler. Ship the whole of out/.

    stet release -o out/cardrange

    $ export CARD_RANGES=testdata/ranges
    $ echo '4484 0000 0000 0000' | out/cardrange --program consumer-only
    product=Visa Purchasing	country=US	commercial=yes	fee_class=non-qualified

It reads numbers of 12 to 19 digits from standard input, one on each line, and ignores spaces and
hyphens. It doesn't take them as arguments, which other users can see and shells keep in their history.
The ranges are loaded once, so give a batch to one run. Half a million ranges take about 5 seconds and
300 MB, and 100,000 cards then take about 2 seconds. A card takes longer the more different ranges it's in.

| `--program` | A consumer card's fee class | A commercial card's |
|-|-|-|
| `general` | `consumer` | `commercial` |
| `consumer-only` | `consumer` | `non-qualified`, the program's fallback |

Each line of input gets one line of output, with tabs between its fields. A refused card gets one of
these lines, with an explanation on standard error, and the run goes on.

| Line | Meaning |
|-|-|
| `error=bad_number` | The line is blank, or isn't a card number. |
| `error=no_range` | No range contains the card. |
| `error=tie` | Different products tie for the card's longest prefix. |
| `error=bad_answer` | The Python module failed, or returned a range that doesn't contain the card. |

It exits with 0 if every card was found, 1 if any was refused, and 2 if the options, the range files or
the input can't be used. It stops with 101 if output is lost, or if the module crashes as it loads the
files. If Python dies later, a card that it was looking up gets `error=bad_answer`, and the run stops
with 101 at the next card.

## Range files
Every `.csv` file in the folder `CARD_RANGES` is loaded, apart from hidden ones, and one bad row stops
the run. `start` and `end` have the same number of digits, from 1 to 11, which is the range's prefix
length. A range includes both. `product` has at most 11 digits, so that it can't be a card number.
`country` is two capital letters, and `commercial` is `yes` or `no`. The files in testdata/ are made up.

    start,end,product,country,commercial
    4,4,Visa Classic,US,no
    448400,448699,Visa Purchasing,US,yes

## How sure it is
The proofs run from a line of input to the line that's printed for it. They stop at Python: they take
the module's word for which ranges match, and for how long its longest range is. They say nothing of a
run that stops with 101, apart from what it had printed or passed on by then.

**Proved**
- A line gets `error=bad_number` exactly when it isn't 12 to 19 digits, apart from spaces and hyphens,
  and white space at its ends.
- The module is asked at most once for a line, and is told only its first digits: as many as the module
  says its longest range has, and never all of them. No other code asks for a longer prefix.
- When the module's answer is accepted, the line that's printed is `error=no_range` exactly when it has
  no range, and `error=tie` exactly when different products share its longest prefix. Otherwise it has
  the product, the country and the commercial flag of the longest range.
- The printed fee class is the one in the table above, for the program that was read from the command
  line. On `consumer-only`, no line ends with the commercial class.
- No answer has as many as 12 digits from 0 to 9, so none holds a whole card number. Nor has it a line
  break of any kind, or a control character other than a tab.
- A card gets `error=bad_answer` only if the one function that asks the module fails. That this happens
  only when the module is at fault is tested, and not proved.
- Each line that's read gets one line of output before the next is answered. Beyond whether it's a card
  number, nothing of it reaches the output except through the module's answer. What the program itself
  logs about it is a line number and fixed words.
- Apart from `--help`, the exit code is 0 only if all the input was read and every card was found. Once
  all the input has been read, it's 1 if a card was refused, and otherwise 0.
- The comparison that checks the module's ranges agrees with comparing them as numbers, at every length.

**Enforced by the compiler.** Once a line has been read as a card number, it's sealed. Code outside
src/card.stet can get at most its first 11 digits from the seal, and only the lookup may ask for those.
Only the loop that answers each line can read standard input, and nothing is printed but the answers and
the help.

**Checked on every lookup.** Each range that the module returns contains the prefix, doesn't start after
its end, and names a product with at most 11 digits and no control character or line break. Otherwise
the whole answer is rejected.

**Only tested**
- The Python module: that it reads the files rightly, knows its longest range, and leaves out no match.
  test/model.py compares the whole program with a plain model, on random files.
- What's printed and logged when the module answers wrongly, raises an exception or dies. The runtime
  adds a stack trace then, which may show the prefix. test/faulty_module.py checks that it doesn't depend
  on any later digit.
- That no message repeats a card number from an argument, or from a range file or its name. The masking
  is proved to leave no digit from 0 to 9, but that each message uses it is only tested.
- Reading the options, and splitting the input into lines.
