# repair-ticket

Packs the repairs for a left and a right shoe into a short code for the paper ticket, and turns a
typed code back into plain words. A code with one wrong character, or with two neighbors swapped, is
always rejected. [FORMAT.md](FORMAT.md) specifies the code.

## Using it
Build it with `stet build -o tmp/repair-ticket`, and put that file on your PATH. Then, in this folder:

    $ repair-ticket encode --left heel --right stitching,sole
    2334N

    $ repair-ticket decode 2334N
    Left shoe:
      - new heel
    Right shoe:
      - new sole
      - stitching

    $ repair-ticket decode 233N4
    repair-ticket: code rejected: its check characters don't match the rest

    $ repair-ticket encode --both heel,polish --left zipper
    4LJ76

`repair-ticket list` shows the shop's repairs. The exit code is 1 for a refused order or a rejected
code, 2 for a bad command line or list of repairs, and 3 if the output couldn't be written.

## The list of repairs
The list is read from `repairs.txt` in the current folder, or from the file that `--repairs` names.
[repairs.txt](repairs.txt) is a sample. Each line has a number for the code to hold, a name for the
clerk to type and, after a colon, the words for the workshop to read:

    # Lines like this one, and blank lines, are skipped.
    1 heel: new heel
    2 sole: new sole

You can add, reorder and reword lines while tickets are out. **Never renumber a repair, or reuse an
old number,** since earlier tickets would then read as the wrong repair. For the same reason, the
counter and the workshop have to use the same numbers.

## Slips that can get through
**A dropped or an extra character isn't always caught,** and the code then reads as another order.
`R22R2` is glue and an insole on the left, but copied as `R2R2` it's glue alone.

With the sample list, over all orders of up to four repairs, about one dropped character in 241 gets
through. So does one doubled character in 350, and one extra character of any kind in 986. The weak
spot is the character `2`: of the 2s that are dropped before the last two characters, one in 18
gets through. So count a code's characters when you copy it, and its 2s above all.
[FORMAT.md](FORMAT.md#dropped-and-extra-characters) has the reason and the counts.

## What's proved, and what's tested
Proved, for orders and codes of any length:
- A code decodes to exactly the repairs that went in, each on the correct shoe.
- A code with one wrong character, or with two different neighboring characters swapped, is
  rejected, check characters included. A small letter counts as its capital.
- The only codes that are accepted are those that the program would write, and their packing and
  check characters are as FORMAT.md defines them.
- An order is refused only if it's empty, or a name isn't found or is repeated for one shoe. A valid
  code is rejected only if one of its repairs isn't found.

Only tested:
- Reading the command line and the list, finding the repairs in it, and printing the answer.
- That the alphabet's characters are the ones in FORMAT.md.
- That any two wrong characters are caught in a code of up to 24 characters.
