# Form Letter Filler

`letters` fills a template from a JSON file of nested records. It writes one letter for each
recipient, and a report of those that it held back because a value was missing.

    stet build -o tmp/letters
    tmp/letters example/reminder.txt example/members.json tmp/january --pieces example/pieces.txt

That writes two letters, such as tmp/january/letters/001-ann-lee.txt, and tmp/january/report.txt:

    2 letters written, 1 held back.

    Recipient 3 (Cy Park)
      address.city is missing (example/pieces.txt, line 4)
      title in item 2 of loans is missing (example/reminder.txt, line 9)
      title in item 2 of loans is missing (example/reminder.txt, line 12)

The output folder has to be new or empty. Files are named by the recipient's position and `name`,
or another field with `--label FIELD`. The exit code is 0 if every letter was written, 1 if some
were held back, 2 if the input can't be used, and 3 if the folder couldn't be saved.

## Records
The file is a list of recipients, or a record with that list as its `recipients` and, beside it,
values that all of the letters share. A name is looked up in the innermost record first: a loop's
item, then the recipient, then the shared values.

Null, blank text and `{}` count as missing. Zero is a real value, and numbers are printed as they
were written.

## Templates
| Mark | What it does |
|-|-|
| `{{name}}`, `{{address.city}}` | Prints a value, which is required. A list becomes "a", "a and b" or "a, b, and c". |
| `{{#if name}}…{{/if}}` | Includes its text unless the value is missing, false or an empty list. `#unless` does the opposite. |
| `{{#each list}}…{{/each}}` | Repeats its text for each item. `{{.}}` is the item itself. |
| `{{#join list}}…{{/join}}` | The same, but joins the results into a phrase, and skips those that come out blank. |
| `{{#join}}…{{/join}}` | Joins its own lines into a phrase, and skips those that come out blank. |
| `{{#with record}}…{{/with}}` | Looks names up in that record first. |
| `{{else}}` | Inside any of those sections, begins the text to use when the condition fails, there's nothing to list, or `#with` has no record. |
| `{{#piece name}}…{{/piece}}` | Defines a reusable piece, in the template or in a `--pieces` file. `{{> name}}` uses it. |
| `{{! a comment }}` | Prints nothing. |
| `{{{{`, `}}}}` | Prints `{{` or `}}`. |

For "a, b, or c", write `{{list | or}}`, and for "a, b, c", write `{{list | commas}}`. Both work in
`#join` too. Let those place your commas, since one that you type is always printed.

A line that has marks on it and comes out blank is dropped. The blank lines around it don't add up,
so an optional paragraph can be spaced like any other.

## What's proved
- A letter is only produced if the records have every value that it uses. The `{{else}}` part of a
  `#join` is only tested, and so is that a complete letter isn't held back.
- Every recipient ends up exactly once among the letters or those held back, with a result that
  depends on no other recipient's record.
- A name gets its value from the innermost record that has it.
- Every number, zero included, can be printed and makes `#if` true.
- Tidying keeps every line of text in order, drops every line that marks left empty, and makes no
  double space unless one was typed. Telling those kinds of line apart is only tested.
- A list of any length is joined with all of its items in order, and the right commas, semicolons
  and conjunction. Gathering the items is only tested.

## What's only tested
Reading templates and records, the text of whole letters (against a model, on generated templates),
the report's wording, and the names of files. Saving is tested under simulated crashes, disk faults
and two runs at once. Indexes and arithmetic that aren't proved safe are checked at run time.
