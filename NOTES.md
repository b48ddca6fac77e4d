# Notes

## Rules that must always hold
1. No letter goes out with a hole in it, or with a figure, a date or a compared choice of wording
   that rests on a missing or bad value. The letter is held back, and the report names the field.
2. The report never places a bad value in an item that it isn't in.
3. Every recipient gets either one letter or one entry in the report, never both and never neither.
   No two letters have the same file name.
4. A name means the value in the innermost record that has it, and never another recipient's.
5. Zero is a real value. It's printed, and a section that depends on it is included.
6. Section marks leave no blank lines behind, and tidying up never loses a line of text.
7. A list of any length reads as a natural phrase, with every item and no stray comma. A line break
   inside a value never adds an item, and a `#join` never breaks the line that it stands in.
8. The output folder holds one whole run, or nothing. Files that were already there are never
   replaced, or mixed with new letters.
9. The user is told of every condition that no record has, and of no other. Being told changes no
   letter and no exit code.
10. A printed total is exactly the sum of its items' amounts as `money` prints them.
11. No letter has a digit in an amount that came from its currency sign. Only 0 to 9 count as digits
    in a sign, so `money ２`, with a full-width 2, prints a fee of 5 as "２5.00".
12. Labels that differ only in characters that aren't drawn give the same file name.

## Other rules
These are the ones that neither SPEC.md nor README.md gives.

- A list that `#each` or `#join` names is required, even with an `{{else}}`. Missing isn't empty.
- A list's item that's missing holds the letter back, as does a phrase with nothing in it and no
  `{{else}}`, a value of the wrong kind, and a letter that comes out with no text.
- Three or more items are parted by semicolons if one has a comma before a space or a line break,
  except with `| commas`.
- True and false print as "yes" and "no". Marks in a value aren't filled.
- A value or an item loses the whitespace before the first character that can be seen, and after the
  last. Characters that take no room, such as joiners, stay.
- Names are case-sensitive and may contain spaces, but none of `. { } | # / > !`.
- Marks and keys are read as they look: the kind and number of spaces, characters that aren't drawn
  and the way that an accent is stored make no difference. Characters that aren't drawn make none
  between the braces of `{{`, `}}`, `{{{{` or `}}}}` either, and elsewhere in the text they stay. A
  space or a control character parts the braces, so `{ {` is text.
- A mark has to fit on one line, and a `}}` with no `{{` is a mistake in the template.
- A space parts a step's word from what follows, so `money$` and `is1` are unknown steps.
- A currency sign is read as the rest of its mark is. A brace in one is a mistake, since it means
  that the mark wasn't closed. In a condition, a good sign is allowed and makes no difference. The
  same goes for a style after a field's `count` or `total`.
- Only a JSON number may have an exponent. The limit of 10^15 is on a record's number or text before
  it's rounded, even in a comparison. A comparison's N has no limit.
- `date` uses today's rule for leap years, however early the year.
- A list isn't a number to a comparison, and nor is a list inside a list to `money` or `total`. An
  item that isn't a record lacks the field that `total` names.
- Of the runs of blank lines around a dropped line, the longest stays. At the start or the end of a
  letter, none does. Other blank lines stay, without their spaces.
- A value, a line or an item is blank if it has only spaces of any kind, control characters and
  characters that aren't drawn, such as direction marks and soft hyphens. A line with a page break
  (form feed) stays, but isn't an item, a `#join`'s `{{else}}` or a letter by itself.
- A piece loses the blank lines at its ends. A piece or a value that stands first on an indented
  line has all of its lines indented.
- A piece has one definition, and can't include itself. Its sections are checked only if the
  template uses it.
- Text outside a `--pieces` file's definitions isn't printed, but its marks must be well formed.
- Files are UTF-8. A letter ends with a line break, and uses CR LF if its template has one. A
  template whose lines all end with CR alone is read too, and its letters use LF.
- A mistake in the template, a recipient that isn't a record, or two keys of one record that look
  the same, such as "a" and "a ", stop the whole run.
- The label comes from the recipient's own record, and a list or a record is no label. Without one,
  a numbered file's name is just the number.
- In a file's name, an accent that follows no letter or digit counts for nothing. Spaces and control
  characters part words.
- File names are compared as they're written, so weiß.txt and weiss.txt are two files. A disk that
  takes them for one can't hold that run.
- In the report, a label's whitespace becomes single spaces, and its other control characters are
  left out. Joiners and direction marks stay.
- The output folder can't be `.` or a link.
