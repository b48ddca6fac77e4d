# Form Letter Filler

`letters` is a command for an office that sends many letters which differ only in names, listed
items and a few optional paragraphs. It fills a template from a JSON file of records, and writes one
letter for each recipient. If a value that a letter needs is missing or bad, it holds that letter
back, and a report says what to mend.

## A first example
The template is the letter's text, with marks in double braces. This one is example/fees.txt:

    Dear {{name}},

    Thank you for joining {{classes}}.
    {{#if discount}}
    We have taken off your discount of {{discount | money $}}.
    {{/if}}
    Your fee is {{fee | money $}}.

The records give each recipient's values. These are example/students.json:

    [
      {"name": "Ann Lee", "classes": ["pottery", "drawing", "French"], "fee": 120},
      {"name": "Bob Ray", "classes": ["chess"], "discount": 10}
    ]

Build the program, and give it the template, the records and a new folder to write:

    stet build -o tmp/letters
    tmp/letters example/fees.txt example/students.json tmp/fees

Ann's letter is tmp/fees/letters/001-ann-lee.txt. Her classes have become a phrase, and since she
has no discount, that line is gone without a trace:

    Dear Ann Lee,

    Thank you for joining pottery, drawing, and French.
    Your fee is $120.00.

Bob's record has no fee, so he gets no letter. The report, tmp/fees/report.txt, says why:

    1 letter written, 1 held back.

    Recipient 2 (Bob Ray)
      fee is missing (example/fees.txt, line 7)

## Running it

    letters TEMPLATE RECORDS OUT [--pieces FILE] [--label FIELD] [--no-numbers]

The folder OUT has to be new or empty, and the folder above it has to exist. Each letter's file is
named by its recipient's position in the records and by their label, which is their `name`.

| Option | What it does |
|-|-|
| `--pieces FILE` | Reads reusable pieces of text from another file. You can give it more than once. |
| `--label FIELD` | Takes the label from another field, such as an account number. |
| `--no-numbers` | Names each file by its label alone. |

The exit code is 0 if every letter was written, 1 if some were held back, 2 if the input can't be
used, and 3 if the folder couldn't be saved.

## Records
The file is a list of recipients, or a record with that list as its `recipients` and, beside it,
values that all of the letters share. A name is looked up in the innermost record first: a loop's
item, then the recipient, then the shared values.

So a record that lacks a name borrows it from further out. If the shared values have the office's
`name`, a recipient who has none gets "Dear Office". To avoid that, keep the office's details in a
record of their own, and write `{{office.name}}`. A name that's there but null or blank isn't
borrowed, and `child.name` looks only in `child`.

Every value that a letter uses is required. To make one optional, put it inside an `#if`. Null, `{}`
and text with nothing visible in it count as missing. Zero is a real value, and numbers are printed
as they were written, unless the mark asks for something else, such as `money`.

## Templates
| Mark | What it does |
|-|-|
| `{{name}}`, `{{address.city}}` | Prints a value, which is required. A list becomes "a", "a and b" or "a, b, and c". |
| `{{#if name}}…{{/if}}` | Includes its text unless the value is missing, false or an empty list. `#unless` does the opposite. |
| `{{#each list}}…{{/each}}` | Repeats its text for each item. `{{.}}` is the item itself. |
| `{{#join list}}…{{/join}}` | The same, but joins the results into a phrase, and skips those that come out blank. |
| `{{#join}}…{{/join}}` | Joins its own lines into a phrase, and skips those that come out blank. |
| `{{#with record}}…{{/with}}` | Looks names up in that record first. |
| `{{else}}` | Inside any of those sections, begins the text to use when the condition fails, there's nothing to list, or `#with` has no record. |
| `{{#piece name}}…{{/piece}}` | Defines a reusable piece, in the template or in a `--pieces` file. `{{> name}}` uses it. |
| `{{! a comment }}` | Prints nothing. |
| `{{{{`, `}}}}` | Prints `{{` or `}}`. |

Three or more items have a comma before the last "and". For "a, b, or c", write `{{list | or}}`, and
for "a, b, c", write `{{list | commas}}`. Both work in `#join` too. Let those place your commas,
since one that you type is never removed: `{{#each xs}}{{.}}, {{/each}}.` gives "a, b, .".

A line that has marks on it and comes out blank is dropped. The blank lines around it don't add up,
so an optional paragraph can be spaced like any other.

A library's reminder shows most of these marks at work, with shared values and a file of pieces:

    tmp/letters example/reminder.txt example/members.json tmp/january --pieces example/pieces.txt

## Money, totals, dates and comparisons
A name may be followed by steps, each after a `|`. This is example/payment.txt:

    {{today | date}}

    Dear {{name}},

    {{#if invoices | total amount | above 0}}
    You have {{invoices | count}} {{#if invoices | count | is 1}}invoice{{else}}invoices{{/if}} open:
    {{#each invoices}}
      - {{amount | money $}}, due {{due | date}}
    {{/each}}

    Please pay {{invoices | total amount | money $}}.
    {{else}}
    You have nothing to pay.
    {{/if}}

`tmp/letters example/payment.txt example/customers.json tmp/payments` gives Ann:

    January 7, 2027

    Dear Ann Lee,

    You have 2 invoices open:
      - $1,234.50, due December 9, 2026
      - $734.70, due January 4, 2027

    Please pay $1,969.20.

Bob has no invoices, and is told that he has nothing to pay. Cy's amount is "1,200", so his letter is
held back:

    amount in item 1 of invoices isn't a number (example/payment.txt, line 5)

| Step | What it does |
|-|-|
| `money`, `money $` | Rounds to the cent, halves away from zero, and prints "-1,234.50" or "-$1,234.50". What rounds to zero has no minus. |
| `date` | Turns "2027-01-04" into "January 4, 2027". It takes only a real date, written just so, from the year 1000 on. |
| `count` | Gives a list's number of items, in plain digits. |
| `total FIELD`, `total` | Adds up a field of a list's items, or the items themselves, and prints as `money` does. Each amount is rounded first. |
| `above N`, `below N`, `is N` | Compares, in an `#if` or `#unless`. It uses the exact value, or after `money`, the rounded one. |

A field has `count` or `total`, then `money`, then a style (`and`, `or` or `commas`), each optional;
or `date`, then an optional style. A condition with steps may have `count` or `total`, then `money`,
and must end with one comparison. Anything else is a mistake in the template.

## Misspelled conditions
A misspelled name in an `#if` would quietly drop a paragraph. So each condition that no record has
gets a line after the counts, on standard output and in the report, with the first place where it's
used. The library's reminder gets this one:

    No record has is_child (example/reminder.txt, line 21).

That only warns, since a condition may apply to nobody this month. It changes no letter and no exit
code.

## Files without numbers
`--no-numbers` leaves the position and its hyphen off each file's name. So with
`--label account --no-numbers`, the letter for account "A-1042" is a-1042.txt, not 007-a-1042.txt.
The letters' text doesn't change.

A recipient is then held back if they have no label, or one with no letter or digit. So are all of
those whose letters would have the same name, as they would for "B/7" and "b 7":

    Recipient 3
      account can't name a file

    Recipient 4 (B/7)
      account gives the same file name as Recipient 9

    Recipient 9 (b 7)
      account gives the same file name as Recipient 4

## Fine points
### Numbers and steps
A number is any JSON number, or text such as "-19.50": digits, with an optional minus and an optional
point between digits. N is written as that text is. On a list, `money` and `date` print each item, in
a phrase. An empty list counts 0 and totals 0.00.

A currency sign may be "US $", "kr." or "EUR". It's a mistake in the template, in a condition too, if
it has a digit from 0 to 9, or if one of its words is exactly `and`, `or`, `commas`, `money`, `date`,
`count`, `total`, `above`, `below` or `is`. That catches `money 2`, and the forgotten `|` in
`money $ or`.

A letter is held back if a step's value, or an item of its list, is missing, isn't a number, a date
or a list as the step needs, or is 10^15 or more away from zero. A total may be larger. Unlike a plain
`#if`, a comparison needs its value, and without a good one neither of its parts is examined.

`total` looks for its field only in each item. `{{amount | money}}` in a loop is looked up as any
name is, so an item that has no `amount` borrows one from further out.

### Joins, lines and else
Inside a `#join`, a value's own lines are joined by single spaces, even if it comes through a piece,
a loop or a list field. So only the line breaks typed in the template or a piece part the items of
`{{#join}}`. Elsewhere, values keep their lines.

A `#join` never breaks the line that it stands in, so its `{{else}}` text is made into one line, as
an item is. One that comes out blank prints nothing, and doesn't hold the letter back.

Unicode's line separator, U+2028, doesn't end a template's line.

Apart from `{{else}}` itself, a mark is a mistake in the template if it's `^`, or if it's `else`,
`elseif`, `elsif` or `elif` in any mix of capitals, alone or before a space.

### The report and its warnings
In every kind of section, the report names a value or a list from the record where its name was
found, even if it's null there. So it says "due in item 2 of invoices" for an item's own `due`, and
just "due" for the recipient's or a shared one. A name that isn't found is missing in the innermost
item or record. An entry has each line once, where it first arises.

A condition is the name in an `#if`, an `#unless`, or a `#with` that has an `{{else}}`. In a
comparison, it's only the name before the first `|`. The whole template is checked, with the pieces
that it uses, even where no letter reaches. A name is known if any record in the file has that key,
at any depth and with any value, even null. The file's own `recipients` key doesn't count. `a.b` is
known only if some record's `a` is a record that has `b`.

### The output folder
An empty output folder is replaced, and keeps only its permissions less the umask. To share or
protect the letters, set the group and the access list on the folder above.

## Limits
- A file's name keeps only the label's letters and digits, in lower case, up to 80 bytes. So with
  `--no-numbers`, 1042.0 gives 1042-0.txt, -7 gives 7.txt, and "12½" gives 12.txt.
- `date` refuses the years before 1000, but 9999-12-31 goes out as a date, even if your database
  means "none" by it.
- `[""]` and `{"name": null}` make an `#if` true. So does the text "no" or "false", so write JSON's
  `false`, without quotes.
- A comment that lacks a brace swallows text, up to the end of the line's next mark. All of
  `{{! ask Jo } You owe {{fee}}` is a comment.
- Not every misspelled `{{else}}` is caught. `{{otherwise}}` and `{{esle}}` are fields, as
  `{{elsewhere}}` is, so if one stands for an `{{else}}` and the condition fails, neither part is
  printed and nothing warns you.
- A known name that's used in the wrong place, such as a loan's `late` outside its loop, gets no
  warning.
- A mistake in the records counts recipients from 0, so its "[1]" is the report's Recipient 2.
- A total inside its own loop is slow for thousands of items, since every pass adds them up again.
- A number that a step uses has to be less than 10^15 away from zero. Records may nest 1,000 deep,
  and so may sections and pieces.
- If standard output can't be written, the exit code may be 101, though the folder was saved.

## What's proved
A rule that's proved holds for every input, while a test tries only some. `stet prove` checks the
proofs, and `stet test --scripts` runs the tests.

The proofs begin once the options, the template and the records have been read. They end with each
letter's text and file name, and the report's entries, before those are saved. They're about runs
that finish.

Two jobs that several of these rules rest on are only tested:
- Reading a number: telling whether a value is one or is too large, rounding it and comparing it.
- Reading a label: finding it, telling whether it can name a file, and turning it into a name.

These are proved:
- **Missing values.** A letter is produced if, and only if, the records have every value that it
  uses, it has some text, and it has a file name (see below).
- **Bad values.** A letter is held back if a figure, a date or a comparison in it rests on a value
  that's missing or bad. A date has to be a real one, from the year 1000 on.
- **The report.** Each missing or bad value that a letter uses gets a line, with the field's name,
  the item that it's in and the place of its mark. That item is the one that the value came from, or
  the innermost if the name isn't found. No good value gets a line, and no problem is given twice.
  One problem can hide others, though. A section isn't examined for a list, item, record or compared
  value that's missing or bad, and nor is the `{{else}}` of a `#join` whose body has a problem.
- **Recipients.** Each ends up exactly once among the letters or those held back. Their letter's
  text, or the problems with its values, depend neither on another recipient's record nor on
  `--no-numbers`. The shared values don't include the `recipients` list.
- **File names.** No two letters get the same one. Without `--no-numbers`, each begins with its
  recipient's number, and nobody is held back for their label. With it, a complete letter is held
  back only if its label can't name a file, or another complete letter would have the same name, and
  its entry ends by saying which. A letter that's held back anyway isn't checked for such a clash.
- **Looking up names.** A name gets its value from the innermost record that has it.
- **The text.** A letter is, byte for byte, what src/wording.stet and src/sheet.stet describe. That
  includes the next six rules.
- **Totals.** A total is the sum of its items' own amounts, each rounded as `money` rounds it. So
  the amounts as they're printed, leaving aside the currency sign, add up to the printed total.
- **Currency signs.** A sign adds no digit from 0 to 9 to an amount.
- **Zero.** A JSON number is kept as it was written. With no steps, every number, zero included,
  makes `#if` true and is printed.
- **Blank lines.** The line on which an `#if`, `#unless`, `#each` or `#with` opens or closes is
  never left blank, and a line with only spaces and marks that print nothing is dropped. That keeps
  every line of text in order, and the spacing between paragraphs. It never makes two blank lines
  in a row, unless the template or a value has them. Spaces within a line aren't tidied.
- **Lists.** A phrase of any length has each item that isn't blank, in order, with the right commas,
  semicolons and conjunction between them. A blank item never gets a comma, but a comma that's part
  of an item stays. The items of a `#join` lose the whitespace around them.
- **Line breaks.** A `#join` never ends the line that it stands in, whether it prints a phrase or
  its `{{else}}`. Nor does a field inside one, so a value's own lines are never separate items. A
  line break here is LF or CR LF. A lone CR, a form feed or a U+2028 between words is printed.

src/required.stet says which values a letter needs, and src/reasons.stet which problems it has.
`stet prove --list-claims` lists the claims.

## What's only tested
- Reading a template: its marks, steps, pieces, line endings, line numbers and mistakes. Generated
  templates with every kind of section, field and piece are compared with a model, from their text
  to the letter or its problems. Generated signs, spellings of `else`, and braces with undrawn
  characters between them are tested too.
- Reading the records: what counts as missing, trimming the whitespace around a text, and putting
  each value, even a zero, under its key or in its list.
- Reading a number, rounding it to the cent, its limit, and comparing it with N. Generated numbers
  are compared with arithmetic on big integers.
- That a mark finds a key which looks the same, whatever spaces or accents they were typed with.
- The warnings about conditions. Generated templates and files are compared with a model.
- The label in a file's name and in the report. Generated labels give the same name with and without
  the characters that aren't drawn, and each of those that Unicode lists is tried.
- The report's first line, the order of an entry's lines, and its words for each kind of problem,
  such as "isn't a date".
- That `--no-numbers` holds back all of the letters that would have the same name, and not just all
  but one. Generated recipients are compared with a model, by their saved files and the report.
- The options, the exit codes, and that each letter is saved under its name. Saving is tested under
  simulated crashes, disk faults and two runs at once.

## What's checked at run time
- That no text or number from the records is kept as a blank value. The rule on lists relies on it.
- That a template's text has been split at every line break. The rule on line breaks relies on it.
- Indexes and arithmetic that aren't proved safe.

## Finding your way in the code
NOTES.md has the rules that a change has to keep. These modules are in src/:

| Job | Modules |
|-|-|
| Reading the options and the files, and saving the folder | main |
| Reading a template | marks, steps, pieces, template |
| Reading the records | records, values, numbers |
| Filling one letter | fill, context, page, layout, phrase, ink, problems, findings |
| Sorting out the whole run | batch, file_names, conditions, report |
| Saying what a letter should be, for the proofs | required, reasons, wording, sheet |
| Proving rules that span several modules | zero, figures, breaks |

A module's tests are in the .tests file beside it. Those in src/main.tests and src/runs/ run the
whole command on a simulated machine, and the scripts in test/ run the built program.
