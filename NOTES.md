# Notes

## Open questions
- **Is a small letter a wrong character?** Taken as no: `k` and `K` are the same character of the
  alphabet, so a code may be typed in either case. Nothing else is forgiven, not even a space.
- **What if the list changes while tickets are out?** The shop gives each repair a number, and a
  code holds those numbers. Adding, reordering and rewording lines is safe, and a code for a removed
  repair is rejected. But if a number is given to a different repair, old tickets read as the new
  one, and the program can't tell.

## Rules that must always hold
1. A code reads back as exactly the repairs that were ordered, each on the correct shoe.
2. A code with one wrong character is rejected, even if that's a check character.
3. A code with two different neighboring characters swapped is rejected, even if one or both are
   check characters.
4. The program never guesses. It accepts only a code that it would write itself, and for any other
   it shows no repairs and suggests no correction.
5. The codes are the ones that FORMAT.md describes, so a ticket written today can be read later.

## Other rules
- A repair's name is typed in full. Its case, and spaces around it, don't matter.
- An order that names a repair twice for one shoe is refused, even if once is by `--both`.
- A decoded order lists each shoe's repairs by ascending number, whatever order they were typed in.
  A shoe with none says "no repairs".
- The list is UTF-8, and has at least one repair. No two repairs share a number, a name or a
  description, ignoring case. A name may have spaces, but no comma or colon, and neither a name nor a
  description may have a control character. One bad line stops every command, and the first one is
  named.
