# repair-ticket

Packs the repairs for a left and a right shoe, and the customer's choices for them, into a short code
for the paper ticket, and turns a typed code back into plain words. A code with one wrong character,
or with two neighbors swapped, is always rejected. [FORMAT.md](FORMAT.md) specifies the code.

## Using it
Build it with `stet build -o tmp/repair-ticket`, and put that file on your PATH. Then, in this folder:

    $ repair-ticket encode --left heel --right stitching,sole
    2334N

    $ repair-ticket decode 2334N
    Left shoe:
      - new heel
    Right shoe:
      - new sole
      - stitching

    $ repair-ticket decode 233N4
    repair-ticket: code rejected: its check characters don't match the rest

    $ repair-ticket encode --both heel,polish --left zipper
    4LJ76

`repair-ticket list` shows the shop's repairs. The exit code is 1 for a refused order or a rejected
code, 2 for a bad command line or list of repairs, and 3 if the output couldn't be written.

## The list of repairs
The list is read from `repairs.txt` in the current folder, or from the file that `--repairs` names.
[repairs.txt](repairs.txt) is a sample. Each line has a number for the code to hold, a name for the
clerk to type and, after a colon, the words for the workshop to read:

    # Lines like this one, and blank lines, are skipped.
    1 heel: new heel
    2 sole: new sole

Lines end with LF or CR LF. A list is refused if any line, even a comment, has another kind of line
break inside it: a lone CR, a vertical tab, a form feed, U+0085, U+2028 or U+2029. At either end of
a line, those count as spaces.

You can add, reorder and reword lines while tickets are out. **Never renumber a repair or a choice,
or reuse an old number,** since earlier tickets would then read as the wrong repair or choice. That
includes giving a choice's number to another repair or question. For the same reason, the counter
and the workshop have to use the same numbers.

**Reword a [question](#choices) alike on all of its lines, or it becomes two questions.** With
`color` on one line and `colour` on another, the counter asks for both, and a sole gets two colors.
A no-break space in place of an ordinary one inside a question does the same.

**The program can't tell that a list was cut short, or joined to another with no line break between
them,** since a list's last line needn't end with one. `dark brown` can load as `dark`, and
`1 heel: new heel2 sole: new sole` as one repair. So after you copy or change a list, read what
`repair-ticket list` prints.

## Choices
A repair may have any number of questions for the customer. Each answer gets a line of the form
`choice NUMBER REPAIR, QUESTION: NAME`, anywhere below its repair's line:

    2 sole: new sole
    choice 15 sole, material: leather
    choice 16 sole, material: rubber
    choice 17 sole, color: black

No two repairs or choices share a number, and one repair's choices all have different names, even
across questions. Case, and spaces around a name or a question, don't matter. `list` shows each
choice under its repair.

In an order, choices follow their repair after colons, in any order. With the second sample list,
[repairs-with-choices.txt](repairs-with-choices.txt):

    $ repair-ticket -f repairs-with-choices.txt encode --both sole:rubber:black --left heel
    24T747K

    $ repair-ticket -f repairs-with-choices.txt decode 24T747K
    Left shoe:
      - new heel
      - new sole
          material: rubber
          color: black
    Right shoe:
      - new sole
          material: rubber
          color: black

Each question takes one answer on each shoe. An order that leaves one out is refused, unless you
give `--undecided`:

    $ repair-ticket -f repairs-with-choices.txt encode --left sole:rubber
    repair-ticket: "sole" on the left shoe needs an answer for "color": black, natural

    $ repair-ticket -f repairs-with-choices.txt encode --undecided --left sole:rubber
    5T54X

    $ repair-ticket -f repairs-with-choices.txt decode 5T54X
    Left shoe:
      - new sole
          material: rubber
          color (not given)
    Right shoe: no repairs

A ticket from before the shop added a question reads the same way, with `(not given)`.

## Both shoes together
`decode --together` shows the work that both shoes get once, and then what's left for each shoe:

    $ repair-ticket -f repairs-with-choices.txt decode --together 24T747K
    Both shoes:
      - new sole
          material: rubber
          color: black
    Left shoe:
      - new heel

A repair whose answers differ between the shoes is shown in full under each shoe. A heading with
nothing under it is left out, but a shoe that gets no work at all still says `no repairs`.

## Slips that can get through
**A dropped or an extra character isn't always caught,** and the code then reads as another order,
with other repairs or choices. `R22R2` is glue and an insole on the left, but copied as `R2R2` it's
glue alone.

With repairs.txt, over all orders of up to four repairs, about one dropped character in 241 gets
through. So does one doubled character in 350, and one extra character of any kind in 986. The weak
spot is the character `2`: of the 2s that are dropped before the last two characters, one in 18
gets through. So count a code's characters when you copy it, and its 2s above all.
[FORMAT.md](FORMAT.md#dropped-and-extra-characters) has the reason and the counts.

**Other slips can get through too.** With the same list and orders:
- A character that's moved two places gets through about one time in 48, five times as often as a
  dropped one. `2R4VF`, copied as `R42VF`, loses the heel and adds glue.
- A code that has lost its end can read as part of the order. `2277M` is a heel, a sole and tips,
  but torn to `227` it's the heel alone.

Those aren't the only ones. Two separate swaps can get through, for example, and so can two wrong
characters in a code of 25 or more.

## What's proved, and what's tested
These are proved, for lists, orders and codes of any length.

Writing a code:
- The code that `encode` prints is in capitals, and holds just the repairs and choices that were
  named: those after `--left` and `--both` for the left shoe, and after `--right` and `--both` for
  the right. With the same list, `decode` accepts it.
- An order is refused exactly when it's empty, a repair isn't listed or is repeated for one shoe, a
  choice isn't its repair's, or a question has two answers on one shoe. Without `--undecided`, it's
  also refused if a question has no answer.

Reading a code:
- `decode` accepts only a code that `encode --undecided` would write. Its alphabet, packing and
  check characters are as FORMAT.md defines them, and a small letter counts as its capital.
- A code that's correctly formed is rejected exactly when one of its numbers isn't listed, or a shoe
  has a choice without its repair or two answers to one question.
- Without `--together`, each shoe's repairs are printed under that shoe's heading, each once and on
  a line of its own, by ascending number.
- Under each repair, each of its questions gets one line. It shows the choice that the code holds
  for that shoe, and says `(not given)` only if there's none. Questions are ordered by their lowest
  choice number, and spelled as on that choice's line.

With `--together`:
- The same codes are accepted as without it.
- A repair is under `Both shoes:` exactly when the code has it for both, with the same choices.
  Every other repair is under its own shoe. None is lost, added or repeated.
- Repairs and their questions have the same lines as without it, in the same order under each
  heading.
- An order for one shoe prints just as without it. Otherwise, a heading with nothing under it is
  left out.

Copying mistakes:
- A code with one wrong character, or with two different neighboring characters swapped, is
  rejected, check characters included.
- Two wrong characters are caught too, in a code of up to 24 characters.
- One character that's dropped or added before the two check characters is caught, unless it's a `2`
  at a place where FORMAT.md's weighted check is 0. A dropped check character, or an extra character
  after the first check character, [can get through](#slips-that-can-get-through) too.

The list:
- The program knows just the repairs and choices on the list's lines, each with its line's number
  and words, and every listed name is found.
- A file that can be read is refused as a list exactly when it has no repairs, or has a bad line. A
  line is bad if it isn't in one of the forms above, has a number or a character that isn't allowed,
  repeats a number, name or description that has to be unique, or is a choice whose repair isn't
  above it. [NOTES.md](NOTES.md) has the details.
- A line with another kind of line break inside it is bad too, even if it's a comment. So no line of
  an accepted list is hidden behind one.
- If a list gains choices and is still accepted, a code that could be read still can, and shows the
  same repairs on each shoe. But the program sees only today's list, so **it can't tell that a
  number was changed or reused.**

Every command:
- Nothing but the answer or the help goes to standard output, so a rejected code prints nothing
  there.
- The exit code is 0 only if the answer or the help was written. Otherwise it's 1, 2 or 3, as under
  [Using it](#using-it).
- The program doesn't crash, unless it runs out of memory.

The proofs trust Stet's library to read the command line and the file. They also take its word for
which names differ only in case, which characters are spaces, and which are unsafe to print.

Only tested:
- That `--left`, `-l`, `--undecided`, `--together` and the other spellings fill in the right
  options, and that the list is `repairs.txt` by default.
- That names and questions match whatever their case and the spaces around them, and that a question
  that's reworded on only some of its lines becomes two.
- That the order behind any accepted code can be typed on a command line, with commas and colons.
  The proof that `encode` would write the code starts from names that are already separated.
- The error messages: that they give the right reason, list an unanswered question's choices, and
  never suggest what a code meant.
- What `list` and the help print.
- That the time to encode an order grows only as fast as the order does.
- How often a dropped, an extra or a moved character gets through. `test/slips.stet` counts every
  case behind the figures above.
