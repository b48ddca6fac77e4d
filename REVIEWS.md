# Reviews
Each review is of the commit that it names. Their four bugs have since been mended or settled, and
so have cases 1, 3 and 4 of the first, the zero-width space in its case 2, and cases 1 and 2 of the
second. README.md and NOTES.md say what holds today.

## January 7, 2027, at 2332eb7
Two small bugs. I found no wrong figure, lost letter, panic or slow run.

### What I tried
I read all of the code, and ran the built program on:
- 20,000 random lists of amounts, with their totals and comparisons, and 20,000 random accounts with
  `--no-numbers`. Both agreed with models that I wrote in Python.
- The edges of dates, numbers and labels; blank lines, pieces and joins that meet; text that looks
  like marks; line endings and encodings; and README.md's two examples.
- Links, pipes, records cut short, a letter as the template, two runs at once, a run that's killed
  and repeated, a file put in the output folder during a run, and a write that fails.
- 300,000 keys, marks or problems, 30,000 letters, and nesting at and past the limit. The slowest
  took about 2 s.

I didn't try a disk that ignores case, or Windows.

### Bugs
**1. An emoji in a label can put an invisible character and a stray hyphen in the file's name.**
Fill `Dear {{name}}` with `--label account --no-numbers`, from these records. The accounts show as
"⚠️ A-1042", "A-1042", "77 ✔️" and "78 ⭐".

    [{"name": "Ann", "account": "\u26a0\ufe0f A-1042"}, {"name": "Bob", "account": "A-1042"},
     {"name": "Cy", "account": "77 \u2714\ufe0f"}, {"name": "Di", "account": "78 \u2b50"}]

- Right: 77.txt and 78.txt, with Ann and Bob held back for sharing a-1042.txt. NOTES.md says that a
  name has the label's letters and digits, and that a variation selector isn't a letter by itself.
- Seen: exit 0, with `<U+FE0F>-a-1042.txt`, a-1042.txt, `77-<U+FE0F>.txt` and 78.txt. The archive
  gets two names that aren't accounts, and nobody is told that A-1042 is listed twice.
- Numbered names have it too: "Ann Lee ❤️" gives `001-ann-lee-<U+FE0F>.txt`. The last ticket asked
  that those stay as they were, so mending them needs the owner's word.

**2. Text outside the definitions of a `--pieces` file can stop the run.** Fill `{{> p}}` from
`[{}]`, with this as the `--pieces` file:

    note }} here
    {{#piece p}}x{{/piece}}

- Right: the letter "x". NOTES.md says that text outside the definitions is ignored.
- Seen: exit 2 and no letters, with "line 1: }} has no {{ before it". A first line of
  `Write {{#if}} or {{}} like so` stops it too. The message gives the place, so the harm is small.

### For the owner to decide
No rule forbids these, and some are deliberate, but each could hurt. Only the first gives a report
entry or an exit code other than 0.

1. **A clash goes untold if one of the two is held back for something else.** Fill
   `{{name}} owes {{fee}}` with `--label account --no-numbers`, for Ann ("B/7", no fee) and Bob
   ("b 7", fee 5). Bob gets b-7.txt, and Ann's entry says only that `fee` is missing. If she's mended
   and run alone, her letter is b-7.txt too. Should her entry name the clash, or should Bob wait?
2. **A label can name a file for the wrong account.** With `--no-numbers`, 1042.0 (as a spreadsheet
   may export it) gives 1042-0.txt, -7 gives 7.txt, `false` gives no.txt, "N/A" gives n-a.txt, and
   "1043" with a zero-width space in it gives 10-43.txt. A label is cut at 80 bytes. "Con" gives
   con.txt, a name that Windows reserves. Should any of those be held back?
3. **A misspelled `{{else}}` drops a paragraph.** With `paid` false,
   `Dear Ann, {{#if paid}}Thank you.{{Else}}Please pay.{{/if}}` prints neither part. So does a bare
   `{{elseif}}`, or `{{^}}`. It's reported, as "Else is missing", only for someone who has paid, so a
   run of reminders may never show it. Should those be mistakes, as `{{elseif b}}` is?
4. **A currency sign may have digits.** `{{fee | money 2}}`, meant as two decimals, prints a fee of 5
   as "25.00". Should a sign that ends with a digit be a mistake?
5. **Other dates that mean "none" go out:** 9999-12-31, 1900-01-01 and 1753-01-01.
6. **A value's own last comma stays.** The list `["a,", "b", "c"]` prints "a,, b, and c".
7. **A template in UTF-16 with no byte-order mark goes out unfilled,** with a NUL after each
   character. One with the mark is refused.

## January 7, 2027, at eb9b6ab
Two more small bugs. I found no wrong figure, lost letter or panic. The code is the same as at the
last review, so its two bugs and seven cases are still open.

### What I tried
I read the code that runs, and tried the built program where the last review didn't:
- Steps and outer names inside loops, for what the report says and for how time and memory grow.
- Slips in a mark's braces, comments and steps, and habits from other template languages.
- Odd JSON: half of a surrogate pair, a byte-order mark, repeated keys and empty-looking values.
- Every Unicode character in a label, in one run of 69,504 letters. Each got its file.
- 8,000 random templates and records, full of control and invisible characters. None panicked, and
  in each run that was saved, the letters and entries added up to the recipients.
- Odd options and names for the output folder, its permissions, signals during a save, few file
  descriptors, and a full or closed standard output.

I didn't try a disk that ignores case, Windows, or a run as another user.

### Bugs
**1. The report puts a bad value in an item that it isn't in, once for each pass of a loop.** Fill
this from `[{"invoices": [{"amount": 1}, {"amount": "1,200"}, {"amount": 3}]}]`:

    {{#each invoices}}
    {{amount | money}} of {{invoices | total amount}}
    {{/each}}

- Right: only item 2 is named. README.md says that a bad value gets a line with "the item that it's
  in". Items 1 and 3 are good, and no item has `invoices` of its own.
- Seen: the letter is rightly held back, but three of its four lines name places that don't exist:

      amount in item 2 of invoices in item 1 of invoices isn't a number (t.txt, line 2)
      amount in item 2 of invoices isn't a number (t.txt, line 2)
      amount in item 2 of invoices in item 2 of invoices isn't a number (t.txt, line 2)
      amount in item 2 of invoices in item 3 of invoices isn't a number (t.txt, line 2)

- Any bad value from further out is told so. `{{#each invoices}}{{due | date}}{{/each}}`, where the
  recipient's own `due` is "soon", gives "due in item 1 of invoices isn't a date", and so on for each
  item. The user is sent to mend items that have no `due`.
- With a total, the report grows as the square of the list. A misspelled `total amont`, for 500
  recipients with 100 items each, wrote a report of 344 MB. One recipient with 3,000 amounts of
  "1,200" took 3.5 GB of memory, and wrote 696 MB.

**2. A character that isn't drawn, between a mark's two braces, sends the mark out unfilled.** Fill
`Dear {<U+200B>{name}<U+200B>},` from `[{"name": "Ann"}]`. It shows as `Dear {{name}},`, and could
come from a web page that keeps its own braces from being filled.

- Right: "Dear Ann,". NOTES.md says that marks are read as they look, and that characters that aren't
  drawn make no difference.
- Seen: exit 0 and no warning, and the letter reads "Dear {{name}},". The direction mark U+200E does
  the same, and then an `#if` goes out with its marks and its text, though it's false.
- With the character in only one pair of braces, the run stops with "}} has no {{ before it" or
  "{{ has no }} on its line", about a line that shows both.

### For the owner to decide
No rule forbids these, but each could hurt. The first six exit with 0 and give no warning.

1. **A comment that lacks a brace swallows text, up to the end of the line's next mark.** The line
   `{{! ask Jo } You owe {{fee | money $}}` is dropped from every letter. Should a `{{` in a comment
   be a mistake, as a brace in a currency sign is?
2. **A forgotten `|` becomes part of the currency sign.** `{{fees | money $ or}}` prints
   "$ or1.00 and $ or2.00", and `money commas` prints "commas1.00". Should those be mistakes?
3. **A list or a record with nothing but missing values makes an `#if` true.** With `"pets": [""]`
   or `"spouse": {"name": null}`, as exports often give for "none", the paragraph on pets or a spouse
   goes out, unless it prints one of those values. Should they be false, as `[]` and `{}` are?
4. **Damaged text goes out.** `"A\ud83d"`, a name cut in the middle of an emoji, prints as "A�",
   though a file that isn't UTF-8 is refused. A NUL, an escape or a lone CR inside a value is printed
   too, and "Dear A\rB," can overprint its own start. Should such a letter be held back?
5. **Some numerals are left out of a file's name.** With `--no-numbers`, "12½" gives 12.txt, and
   "二〇" (20) gives 二.txt (2). Either could be another account. Should they be kept, or held back?
6. **A total inside its own loop is slow on a very long list.** Bug 1's template, with good amounts,
   took 1.6 s for 5,000 items, 26 s for 20,000 and 106 s for 40,000. Are letters ever that long?
7. **A run that's stopped by Ctrl-C leaves its letters in a hidden folder,** .partial-tree-of-OUT,
   until a later run uses the same OUT. Only its owner can read it, but README.md doesn't mention it.
8. **A mistake in the records counts recipients from 0, and the report counts from 1.** For
   `[{"name": "A"}, null]` the message names "[1]", which the report would call Recipient 2.
9. **If standard output is full or closed, the exit code is 101,** though the folder was saved.
   README.md lists only 0 to 3, and a script might take it for a run that wrote nothing.
