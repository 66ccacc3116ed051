# repair-ticket

This is a terminal command for a shoe repair shop. At the counter, the clerk uses it to turn an
order into a short code, and writes that code on the paper ticket. In the workshop, someone types
the code back in, and reads in plain words what to do to each shoe. If the code was copied with one
wrong character, or with two neighbors swapped, the program rejects it, and never guesses what it
meant. [FORMAT.md](FORMAT.md) specifies the code.

## Using it
You need the Stet compiler, `stet`. Build the program in this folder, where it will find a sample
list of repairs:

    $ stet build -o tmp/repair-ticket
    $ export PATH="$PWD/tmp:$PATH"

A customer wants a new heel on the left shoe, and stitching and a new sole on the right. The clerk
asks for the code:

    $ repair-ticket encode --left heel --right stitching,sole
    2334N

The workshop reads it back from the ticket:

    $ repair-ticket decode 2334N
    Left shoe:
      - new heel
    Right shoe:
      - new sole
      - stitching

If two characters were swapped on the way, it shows no repairs:

    $ repair-ticket decode 233N4
    repair-ticket: code rejected: its check characters don't match the rest

Repairs that both shoes need can follow `--both`:

    $ repair-ticket encode --both heel,polish --left zipper
    4LJ76

`repair-ticket list` shows the names that the clerk can type. Their case, and spaces around them,
don't matter. An order is refused if it's empty, names a repair that isn't listed, or names one
twice for the same shoe. `decode` shows each shoe's repairs by ascending number, and a shoe with
none says `no repairs`.

The exit code is 0 if the output was written, 1 for a refused order or a rejected code, 2 for a bad
command line or list of repairs, and 3 if the output couldn't be written.

## The list of repairs
The list is read from `repairs.txt` in the current folder, or from the file that `--repairs` names.
[repairs.txt](repairs.txt) is a sample. Each line has a number for the code to hold, a name for the
clerk to type and, after a colon, the words for the workshop to read:

    # Lines like this one, and blank lines, are skipped.
    1 heel: new heel
    2 sole: new sole

Lines end with LF or CR LF. A list is refused if any line, even a comment, has another kind of line
break inside it: a lone CR, a vertical tab, a form feed, U+0085, U+2028 or U+2029. At either end of
a line, those count as spaces.

You can add, reorder and reword lines while tickets are out. **Never renumber a repair or a choice,
or reuse an old number,** since earlier tickets would then read as the wrong repair or choice. That
includes giving a choice's number to another repair or question. For the same reason, the counter
and the workshop have to use the same numbers. The program sees only today's list, so **it can't
tell that a number was changed or reused.**

**Reword a [question](#choices) alike on all of its lines, or it becomes two questions.** With
`color` on one line and `colour` on another, the counter asks for both, and a sole gets two colors.
A no-break space in place of an ordinary one inside a question does the same.

**The program can't tell that a list was cut short, or joined to another with no line break between
them,** since a list's last line needn't end with one. `dark brown` can load as `dark`, and
`1 heel: new heel2 sole: new sole` as one repair. So after you copy or change a list, read what
`repair-ticket list` prints.

## Choices
A repair may have any number of questions for the customer. Each answer gets a line of the form
`choice NUMBER REPAIR, QUESTION: NAME`, anywhere below its repair's line:

    2 sole: new sole
    choice 15 sole, material: leather
    choice 16 sole, material: rubber
    choice 17 sole, color: black

No two repairs or choices share a number, and one repair's choices all have different names, even
across questions. Case, and spaces around a name or a question, don't matter. `list` shows each
choice under its repair.

In an order, choices follow their repair after colons, in any order. With the second sample list,
[repairs-with-choices.txt](repairs-with-choices.txt):

    $ repair-ticket -f repairs-with-choices.txt encode --both sole:rubber:black --left heel
    24T747K

    $ repair-ticket -f repairs-with-choices.txt decode 24T747K
    Left shoe:
      - new heel
      - new sole
          material: rubber
          color: black
    Right shoe:
      - new sole
          material: rubber
          color: black

A repair's questions are shown in the order of their lowest choice numbers, and each is spelled as
on that choice's line.

Each question takes one answer on each shoe. An order is refused if it gives two, or gives a choice
that isn't its repair's. An order that leaves one out is refused too, unless you give `--undecided`:

    $ repair-ticket -f repairs-with-choices.txt encode --left sole:rubber
    repair-ticket: "sole" on the left shoe needs an answer for "color": black, natural

    $ repair-ticket -f repairs-with-choices.txt encode --undecided --left sole:rubber
    5T54X

    $ repair-ticket -f repairs-with-choices.txt decode 5T54X
    Left shoe:
      - new sole
          material: rubber
          color (not given)
    Right shoe: no repairs

A ticket from before the shop added a question reads the same way, with `(not given)`.

## Both shoes together
`decode --together` shows the work that both shoes get once, and then what's left for each shoe:

    $ repair-ticket -f repairs-with-choices.txt decode --together 24T747K
    Both shoes:
      - new sole
          material: rubber
          color: black
    Left shoe:
      - new heel

A repair is under `Both shoes:` when both shoes get it, with the same choices. If its answers
differ, or only one shoe has an answer, it's shown in full under each shoe. A heading with nothing
under it is left out, but a shoe that gets no work at all still says `no repairs`.

## Slips that can get through
**A dropped or an extra character isn't always caught,** and the code then reads as another order,
with other repairs or choices. `R22R2` is glue and an insole on the left, but copied as `R2R2` it's
glue alone.

With repairs.txt, over all orders of up to four repairs, about one dropped character in 241 gets
through. So does one doubled character in 350, and one extra character of any kind in 986. The weak
spot is the character `2`: of the 2s that are dropped before the last two characters, one in 18
gets through. So count a code's characters when you copy it, and its 2s above all.
[FORMAT.md](FORMAT.md#dropped-and-extra-characters) has the reason and the counts.

**Other slips can get through too.** With the same list and orders:
- A character that's moved two places gets through about one time in 48, five times as often as a
  dropped one. `2R4VF`, copied as `R42VF`, loses the heel and adds glue.
- A code that has lost its end can read as part of the order. `2277M` is a heel, a sole and tips,
  but torn to `227` it's the heel alone.

Those aren't the only ones. Two separate swaps can get through, for example, and so can two wrong
characters in a code of 25 or more.

## What's proved, and what's tested
`stet prove` proves these, for lists, orders and codes of any length:

- **What's ordered is what's read.** With the same list, `decode` accepts the code that `encode`
  printed, and shows just the repairs and choices that were named, each on the correct shoe.
- **A wrong character, or a swap of two different neighbors, is rejected,** check characters
  included. So are two wrong characters in a code of up to 24, and one character other than `2`
  that's dropped or added before the check characters.
- **The program never guesses.** `decode` accepts just the codes that FORMAT.md allows, each of
  which `encode --undecided` would write. An order is refused for just the reasons above.
- **`--together` accepts the same codes,** groups the repairs as described above, and loses, adds or
  repeats none.
- **The list is read as it's written.** The program knows just the repairs and choices on its lines.
  A file that can be read is refused exactly when it has no repairs, or has a bad line: one that's
  malformed, has a number, character or line break that isn't allowed, repeats what has to be
  unique, or is a choice whose repair isn't above it. [NOTES.md](NOTES.md) has the details.
- **Adding choices keeps old tickets.** If the list is still accepted, a code that could be read
  still can, and shows the same repairs on each shoe.
- **The exit codes mean what they say.** A refused order or a rejected code prints nothing on
  standard output, and the program doesn't crash unless it runs out of memory.

The proofs trust Stet's library to read the command line and the file, and to say which names differ
only in case, which characters are spaces, and which are unsafe to print.

These are only tested, by `stet test --scripts`:

- Each spelling of an option sets the right option, and the list is `repairs.txt` by default.
- Names and questions match whatever their case and the spaces around them, and a question that's
  reworded on only some of its lines becomes two.
- The order behind any accepted code can be typed on a command line, with commas and colons.
- `list` and the help print the right text. An error message gives the right reason, and never
  suggests what a code meant.
- The time to encode an order grows only as fast as the order does.
- Slips get through at the rates above, which `test/slips.stet` counts.

[AGENTS.md](AGENTS.md) tells a programmer where to find the theorems and the tests.
