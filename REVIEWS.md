# Reviews

## January 7, 2027, at 2332eb7
Two small bugs. I found no wrong figure, lost letter, panic or slow run.

### What I tried
I read all of the code, and ran the built program on:
- 20,000 random lists of amounts, with their totals and comparisons, and 20,000 random accounts with
  `--no-numbers`. Both agreed with models that I wrote in Python.
- The edges of dates, numbers and labels; blank lines, pieces and joins that meet; text that looks
  like marks; line endings and encodings; and README.md's two examples.
- Links, pipes, records cut short, a letter as the template, two runs at once, a run that's killed
  and repeated, a file put in the output folder during a run, and a write that fails.
- 300,000 keys, marks or problems, 30,000 letters, and nesting at and past the limit. The slowest
  took about 2 s.

I didn't try a disk that ignores case, or Windows.

### Bugs
**1. An emoji in a label can put an invisible character and a stray hyphen in the file's name.**
Fill `Dear {{name}}` with `--label account --no-numbers`, from these records. The accounts show as
"⚠️ A-1042", "A-1042", "77 ✔️" and "78 ⭐".

    [{"name": "Ann", "account": "\u26a0\ufe0f A-1042"}, {"name": "Bob", "account": "A-1042"},
     {"name": "Cy", "account": "77 \u2714\ufe0f"}, {"name": "Di", "account": "78 \u2b50"}]

- Right: 77.txt and 78.txt, with Ann and Bob held back for sharing a-1042.txt. NOTES.md says that a
  name has the label's letters and digits, and that a variation selector isn't a letter by itself.
- Seen: exit 0, with `<U+FE0F>-a-1042.txt`, a-1042.txt, `77-<U+FE0F>.txt` and 78.txt. The archive
  gets two names that aren't accounts, and nobody is told that A-1042 is listed twice.
- Numbered names have it too: "Ann Lee ❤️" gives `001-ann-lee-<U+FE0F>.txt`. The last ticket asked
  that those stay as they were, so mending them needs the owner's word.

**2. Text outside the definitions of a `--pieces` file can stop the run.** Fill `{{> p}}` from
`[{}]`, with this as the `--pieces` file:

    note }} here
    {{#piece p}}x{{/piece}}

- Right: the letter "x". NOTES.md says that text outside the definitions is ignored.
- Seen: exit 2 and no letters, with "line 1: }} has no {{ before it". A first line of
  `Write {{#if}} or {{}} like so` stops it too. The message gives the place, so the harm is small.

### For the owner to decide
No rule forbids these, and some are deliberate, but each could hurt. Only the first gives a report
entry or an exit code other than 0.

1. **A clash goes untold if one of the two is held back for something else.** Fill
   `{{name}} owes {{fee}}` with `--label account --no-numbers`, for Ann ("B/7", no fee) and Bob
   ("b 7", fee 5). Bob gets b-7.txt, and Ann's entry says only that `fee` is missing. If she's mended
   and run alone, her letter is b-7.txt too. Should her entry name the clash, or should Bob wait?
2. **A label can name a file for the wrong account.** With `--no-numbers`, 1042.0 (as a spreadsheet
   may export it) gives 1042-0.txt, -7 gives 7.txt, `false` gives no.txt, "N/A" gives n-a.txt, and
   "1043" with a zero-width space in it gives 10-43.txt. A label is cut at 80 bytes. "Con" gives
   con.txt, a name that Windows reserves. Should any of those be held back?
3. **A misspelled `{{else}}` drops a paragraph.** With `paid` false,
   `Dear Ann, {{#if paid}}Thank you.{{Else}}Please pay.{{/if}}` prints neither part. So does a bare
   `{{elseif}}`, or `{{^}}`. It's reported, as "Else is missing", only for someone who has paid, so a
   run of reminders may never show it. Should those be mistakes, as `{{elseif b}}` is?
4. **A currency sign may have digits.** `{{fee | money 2}}`, meant as two decimals, prints a fee of 5
   as "25.00". Should a sign that ends with a digit be a mistake?
5. **Other dates that mean "none" go out:** 9999-12-31, 1900-01-01 and 1753-01-01.
6. **A value's own last comma stays.** The list `["a,", "b", "c"]` prints "a,, b, and c".
7. **A template in UTF-16 with no byte-order mark goes out unfilled,** with a NUL after each
   character. One with the mark is refused.
