# Notes

## Rules that must always hold
1. A code reads back as exactly the repairs and choices that were ordered: each repair on the
   correct shoe, and each choice on the repair and the shoe that it was given for.
2. A code with one wrong character, or with two different neighboring characters swapped, is
   rejected, even if the slip touches a check character.
3. The program never guesses. It accepts only a code that `encode` would write, with `--undecided`
   if need be, and for any other it shows no repairs or choices and suggests no correction.
4. The codes are the ones that FORMAT.md describes, so a ticket written today can be read later.
5. The workshop is never shown a choice that wasn't made, or two answers to one question. Like
   rule 1, this doesn't cover a copying slip that gets through (README.md, "Slips that can get
   through"), or a list whose numbers were changed.
6. Adding choices to a list never changes which repairs an earlier ticket shows.
7. `decode --together` accepts just the codes that `decode` accepts without it, and loses or adds no
   repair: a shoe gets just what's under `Both shoes:` and under its own heading.
8. No line of a list is hidden behind another kind of line break: the list is refused instead.

## Other rules
Orders:
- A name has to be typed in full.
- `I` is always the capital of `i`, so Turkish `ı` and `İ` have to be typed as they're listed.
- A repair counts as repeated for a shoe even if once is by `--both`, or the choices differ.
- An order with several unanswered questions is refused for the first: the left shoe's before the
  right's, and a repair's in the order that `decode` shows them.

Codes:
- When a code holds a number that isn't in the list, the message calls it a repair, since a code
  doesn't say which of its numbers are choices.
- A code that's mistyped so that it begins with `-f` counts as a bad command line, with exit code 2.

The list:
- The list is UTF-8, and has at least one repair. No two repairs share a name or a description,
  ignoring case. A name may have spaces, but no comma or colon, and neither a name nor a description
  may have a control character, a line separator or a mark that changes the direction of text.
- Names and descriptions that only look alike are different: inner spaces and invisible characters
  count. So a name that's listed with a no-break space isn't found by typing an ordinary one.
- In a choice's line, a space or a tab follows `choice` and the number. The question and the name
  follow the rules for a repair's name, but either may be the same as some repair's name.
- One bad line stops every command, and the first one is named. Only LF and CR LF count when the
  lines are numbered. A line with another line break inside it is refused for that, whatever else is
  wrong with it.
- `list` keeps the file's order and spelling.
