# Notes

## Open questions
- **Should a list have a comma before its last "and"?** The spec says only "punctuated correctly".
  It has one: "a, b, and c".
- **Should an inner record that lacks a name borrow it from further out?** The spec says so, and it
  does, so a child with no `name` is given the parent's. To limit the harm, a name that's there but
  null or blank ends the search, and `child.name` looks only in `child`.
- **Which values are required?** Every one that a recipient's letter would use. A value is made
  optional by putting it inside `{{#if}}`.

## Rules that must always hold
1. No letter goes out with a hole in it. If a required value is missing, the letter is held back and
   the report names the field.
2. Every recipient gets either one letter or one entry in the report, never both and never neither.
3. A name means the value in the innermost record that has it, and never another recipient's.
4. Zero is a real value. It's printed, and a section that depends on it is included.
5. Section marks leave no blank lines behind, and tidying up never loses a line of text.
6. A list of any length reads as a natural phrase, with every item and no stray comma.
7. The output folder holds one whole run, or nothing. Files that were already there are never
   replaced, or mixed with new letters.
