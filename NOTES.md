# Notes

## Open questions
- **What do the card network files look like?** The brief gives no format, so they're CSV files of our
  own, which README.md describes. Real network files have to be converted, or the Python module taught
  to read them.
- **Which programs and fee classes are there?** The brief names none. There are two programs, `general`
  and `consumer-only`, and the fallback class of the second is called `non-qualified`.
- **Should a tie stop the files from loading?** It doesn't, so that one bad row can't stop every
  payment. A card is refused if its longest ranges disagree. A tie among shorter ranges, which a longer
  one beats, is ignored.
- **May a range be longer than 11 digits?** It's refused, since the shortest card number has 12, and a
  longer prefix could be a whole number. Files that pad their ranges to 19 digits need the padding removed.
- **Does padding count toward a prefix's length?** It does. So `40000000000,49999999999` beats
  `448400,448699`, and a commercial card in the second gets the first's product, with no warning. The
  alternative is to drop trailing pairs of 0 and 9, which would shorten `448400,448699` too.
- **Should a range file say where it ends?** It doesn't, so one that's cut off after a row, or after its
  header, still loads. Its missing cards then get a shorter range's product. A count of rows would catch that.
- **Should a card's check digit be tested?** It isn't, since some real cards don't have one. So a
  mistyped number, or one with a row's number and a space before it, may get another card's product.
- **Can the module be trusted for the length of its longest range?** It is. If it said too little, longer
  ranges would be missed, and if too much, it would be told up to 11 digits, which its errors could log.
  The alternative is for the operator to set that length.
- **Should `--program` be refused if it's given twice?** The last one wins, as in most commands. So a
  clerk can override a wrapper script's `consumer-only`, and be quoted the commercial class.
- **Should a run that can't end be stopped?** It isn't. A module that hangs is waited for, and a batch
  whose answers are appended to its own input (`< cards >> cards`) runs until the disk is full.
- **May a message show the digits in a file's name?** It doesn't, since a stray file may be named after
  a card. Each digit is shown as `#`, so `visa-1.csv` and `visa-2.csv` look alike in a message.
- **May a product's name hold digits?** Up to 11, since 12 could be a card number. So a row is refused
  even for a harmless name like `Fleet 448400-448699`, while part of a number, as in `Card ending 2345`,
  is printed. Allowing no digits would stop that too, and would refuse a name like `Visa 2020`.
- **Should a run go on after Python has died?** It stops with 101, since files that were loaded again
  might have changed in the middle of the batch. The answers so far are in order, but the remaining
  lines get none, so a script has to check the exit code.

## Rules that must always hold
1. A customer's card number never appears in the output or the logs, and nor does any digit of it
   beyond the ranges' longest prefix.
2. A card is only described by a range that contains it, and whose start isn't after its end. If the
   Python module returns any other range, its whole answer is rejected.
3. When several ranges match a card, the one with the longest prefix wins.
4. When different products tie for the longest prefix, the card is refused, and nobody guesses.
5. A commercial card on a consumer-only program gets that program's fallback fee class, and never the
   commercial one.
6. Each line of input gets one line of output, in order, so that no answer is taken for another card's.

## Other rules
- Spaces around a field of a range file are ignored, except after a closing quote, where they make a bad row.
- A product's name can't be blank, or have an invisible character or a special space, such as a no-break one.
- Ranges tie if they differ in product name, country or being commercial. Rows that agree on all three
  may overlap or repeat.
