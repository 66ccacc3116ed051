# Notes

## Open questions
None.

## Rules that must always hold
1. A code reads back as exactly the repairs that were ordered, each on the correct shoe.
2. A code with one wrong character is rejected, even if that's a check character.
3. A code with two different neighboring characters swapped is rejected, even if one or both are
   check characters.
4. The program never guesses. It accepts only a code that `encode` would write, with `--undecided`
   if need be, and for any other it shows no repairs or choices and suggests no correction.
5. The codes are the ones that FORMAT.md describes, so a ticket written today can be read later.
6. Every choice reads back on the repair and the shoe that it was given for. The workshop is never
   shown a choice that wasn't made, or two answers to one question. This doesn't cover a copying
   slip that gets through (README.md, "Slips that can get through"), or a list whose numbers were
   changed.
7. Adding choices to a list never changes which repairs an earlier ticket shows.
8. `decode --together` accepts just the codes that `decode` accepts without it.
9. With `--together`, no repair is lost or added: a shoe gets just what's under `Both shoes:` and
   under its own heading.
10. No line of a list is hidden behind another kind of line break: the list is refused instead.

## Other rules
- A name is typed in full. Its case, and spaces around it, don't matter. But `I` is always the
  capital of `i`, so Turkish `ı` and `İ` have to be typed as they're listed.
- Names and descriptions that only look alike are different: inner spaces and invisible characters
  count. So a name that's listed with a no-break space isn't found by typing an ordinary one.
- An order that names a repair twice for one shoe is refused, even if once is by `--both`, or the
  choices differ.
- An order with several unanswered questions is refused for the first: the left shoe's before the
  right's, and a repair's in the order that `decode` shows them.
- A decoded order lists each shoe's repairs by ascending number, whatever order they were typed in.
  A shoe with none says "no repairs".
- With `--together`, a repair goes under `Both shoes:` only if each of its questions has the same
  answer on both shoes, or has none on either. Otherwise it's shown in full under each shoe, since
  rule 6 forbids showing one shoe's choice for the other.
- A code that holds a number that isn't in the list is rejected. The message calls it a repair,
  since a code doesn't say which of its numbers are choices.
- The list is UTF-8, and has at least one repair. No two repairs share a number, a name or a
  description, ignoring case. A name may have spaces, but no comma or colon, and neither a name nor a
  description may have a control character, a line separator or a mark that changes the direction
  of text. One bad line stops every command, and the first one is named.
- In a choice's line, a space or a tab follows `choice` and the number. The question and the name
  follow the rules for a repair's name, but either may be the same as some repair's name.
- `list` shows the repairs, and under each its choices, in the file's order and spelling.
- Only LF and CR LF count when the list's lines are numbered. A line with another line break inside
  it is refused for that, whatever else is wrong with it.
- A code that's mistyped so that it begins with `-f` counts as a bad command line, with exit code 2.
