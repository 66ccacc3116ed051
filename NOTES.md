# Notes

## Open questions
- **Should a dropped or an extra character always be caught?** The spec doesn't ask for it, so it
  isn't: `R22R2` (glue and insole) copied as `R2R2` reads as glue alone. A new format that padded
  every code to an even length would catch each one, for one more character on about half the codes.
  But it would have to reject tickets that are already out, against rule 5.
- **Is a small letter a wrong character?** Taken as no: `k` and `K` are the same character of the
  alphabet, so a code may be typed in either case. Nothing else is forgiven, not even a space.
- **What if the list changes while tickets are out?** The shop gives each repair a number, and a
  code holds those numbers. Adding, reordering and rewording lines is safe, and a code for a removed
  repair is rejected. But if a number is given to a different repair, old tickets read as the new
  one, and the program can't tell.
- **Are names or descriptions that only look alike the same?** Taken as no: inner spaces and
  invisible characters count. So a name that's pasted with a no-break space isn't found by typing an
  ordinary one, `heel` with a zero-width space can be listed beside `heel`, and a description can be
  invisible. Refusing or ignoring such characters would stop some lists that load today.

## Rules that must always hold
1. A code reads back as exactly the repairs that were ordered, each on the correct shoe.
2. A code with one wrong character is rejected, even if that's a check character.
3. A code with two different neighboring characters swapped is rejected, even if one or both are
   check characters.
4. The program never guesses. It accepts only a code that it would write itself, and for any other
   it shows no repairs and suggests no correction.
5. The codes are the ones that FORMAT.md describes, so a ticket written today can be read later.

## Other rules
- A repair's name is typed in full. Its case, and spaces around it, don't matter. But `I` is always
  the capital of `i`, so Turkish `ı` and `İ` have to be typed as they're listed.
- An order that names a repair twice for one shoe is refused, even if once is by `--both`.
- A decoded order lists each shoe's repairs by ascending number, whatever order they were typed in.
  A shoe with none says "no repairs".
- The list is UTF-8, and has at least one repair. No two repairs share a number, a name or a
  description, ignoring case. A name may have spaces, but no comma or colon, and neither a name nor a
  description may have a control character, a line separator or a mark that changes the direction
  of text. One bad line stops every command, and the first one is named.
- The list's lines end with LF or CR LF, so a comment runs on past a lone CR.
- A code that's mistyped so that it begins with `-f` counts as a bad command line, with exit code 2.
