# The ticket code

A code is a body, which holds the order, followed by two check characters.

## Alphabet
There are 23 characters, each with a value:

    character  2  3  4  5  6  7  8  9  C  D  F  H  J  K  L  M  N  P  R  T  V  W  X
    value      0  1  2  3  4  5  6  7  8  9 10 11 12 13 14 15 16 17 18 19 20 21 22

That leaves out the vowels and Y, so codes don't spell words, and 0, 1, B, G, Q, S and Z, which look
like other characters in handwriting. Codes are written in capitals, and a small letter is read as
its capital. Any other character, even a space or a hyphen, makes a code invalid.

## Body
Each repair in the shop's list has a number, from 1 to 2^63 - 1. An order is one or more different
repairs, each for the left shoe (`shoes` = 0), the right shoe (1) or both (2).

A choice has a number too, which no repair or other choice shares. The body holds it for each shoe
that it was made for, just as if it were a repair, so in this section "repair" covers both.

Take the repairs in ascending order of number. For each one:

1. Let `gap` be how many numbers were skipped: `number - previous - 1`, where `previous` is the
   number of the repair before it, or 0 for the first.
2. Write `prefix(gap div 6)`. `prefix(0)` is nothing. Any other `prefix(n)` is
   `prefix((n - 1) div 5)` followed by the value `18 + (n - 1) mod 5`.
3. Write the value `3 × (gap mod 6) + shoes`.

So a value below 18 ends a repair, and each order has exactly one body. A repair takes one character
for a gap of up to 5, two for up to 35, and three for up to 185.

## Check characters
Both are worked out from the values of the body alone.

1. The **plain check** is their sum, mod 23.
2. The **weighted check** starts at 1. For each value, from left to right, it becomes
   `(5 × check + value) mod 23`.

## Reading a code
A code is rejected unless all of these hold. Nothing is ever corrected.

1. Every character is in the alphabet, and there are at least three.
2. The last two are the check characters of the rest.
3. The rest is the body of an order.
4. Every number in that order is a repair or a choice in the shop's list.
5. On each shoe, every choice has its repair, and no two choices answer the same question.

## Why slips are caught
The weighted check multiplies each value by a power of 5. Since 23 is prime, a product is a multiple
of 23 only if one of its factors is. Let `d` be the difference between two different values, which is
never a multiple of 23. In a code of any length:

- A wrong character in the body moves the weighted check by `d × 5^k`, so it no longer matches.
- A swap within the body moves it by `d × 4 × 5^k`, so it no longer matches.
- A swap of the body's last character with the plain check puts one wrong character in the body, and
  leaves the weighted check as it was written. That's the first case again.
- A wrong check character, or a swap of the two, leaves the body alone, and it has only one pair of
  check characters.

With the plain check as well, any two wrong characters are caught in a code of up to 24 characters.
In a longer one, two that are 22 places apart can pass.

## Dropped and extra characters
These aren't always caught, and one that gets through reads as another order. A random string has
the right check characters one time in 529, but that isn't the rate for these slips, because the
checks have a blind spot.

The character `2` has the value 0. It adds nothing to the plain check, and if the weighted check is
0 so far, it leaves that at 0 too. So **a `2` that's dropped from the body or added to it at such a
place always passes both checks.** One such place is just after a code's first character, if that's
`R`, since 5 × 1 + 18 = 23. Any other character that's dropped from the body or added to it is
caught, and so is a `2` anywhere else in the body.

A dropped check character, or an extra character after the first check character, changes where the
body seems to end. It passes if the last two characters happen to fit the rest.

These examples use the sample list, repairs.txt.

| The code | means | Miscopied as | it reads as |
|-|-|-|-|
| `R22R2` | glue and insole on the left | `R2R2` | glue on the left |
| `RD6D` | stretch on the left | `R2D6D` | glue and zipper on the left |
| `77FD` | sole and tip on both | `77F` | sole on both |

The counts below are for the 91,770 orders of up to four repairs from that list, whose numbers are 1
to 14. A repair for both shoes counts as one. Each slip is tried once at each place in each code.

| Slip | Tried | Read as another order | About one in |
|-|-:|-:|-:|
| Any character dropped | 566,772 | 2,353 | 241 |
| - a `2` in the body | 37,470 | 2,027 | 18 |
| - any other in the body | 345,762 | 0 | |
| - a check character | 183,540 | 326 | 563 |
| Any character of the alphabet added | 15,146,466 | 15,369 | 986 |
| - a character written twice | 566,772 | 1,621 | 350 |

They're averages over those orders, and not odds for any one ticket: a given slip in a given code
passes every time or never. A shop's own rates depend on which orders are common, and on its list,
since a slip is also caught if it leads to a repair that isn't listed.

## Moved characters
Moving a character within the body leaves the plain check as it was, so of the two, only the
weighted check can catch it. In the codes of the same 91,770 orders, each character was moved two
places left and two places right, wherever there was room. Of the 764,338 moves that changed a code,
15,870 read as another order, which is about one in 48.

## Example
The left shoe needs a new heel (repair 1), and the right a new sole (2) and stitching (3).

Each gap is 0, so the body's values are 0, 1, 1. The plain check is 2. The weighted check goes from 1
to 5, 3 and 16. The values 0, 1, 1, 2, 16 are written **`2334N`**.

Repair 40 alone, on both shoes, has a gap of 39. `prefix(6)` is 18, 18, and the last value is
3 × 3 + 2 = 11. The checks are 1 and 9, so the code is **`RRH3D`**.

A new sole (2) in rubber (choice 16) on the left has gaps of 1 and 13, so the body's values are 3,
and then 19, 3. The checks are 2 and 22, so the code is **`5T54X`**.
