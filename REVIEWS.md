# Reviews

## 2027-01-06, at 0cbb887
**No bug found.**

Tried, on the built program:
- 700 random lists, about 3,300 orders and 6,700 codes, against a separate model of FORMAT.md and
  the `--together` ticket. They had many scripts, mixed case and accents, CR LF, numbers up to
  2^63 - 1, and words that look like headings or options. Each code was read with and without
  `--together`, including codes with a stray choice, two answers or an unlisted number.
- Every wrong ASCII character and every swap in four codes, codes that look like options, repeated
  and misplaced options, and a full or closed standard output.
- Lists that are empty, doubled, cut short, not UTF-8, piped in or reached through a link.
- A code of 131,000 repairs, 50,000 options, and one repair with 200,000 choices or questions. Each
  took under half a second.

### For the owner to decide
None of these breaks the spec, but each gives a wrong answer with exit code 0. All but the last use
repairs-with-choices.txt.

1. **A dropped character can show a choice that wasn't made.** `7T2379F` is a natural sole on each
   shoe, leather on the left and rubber on the right. Copied as `7T379F`, both soles are black, and
   the right one is leather. Over all 3,599 fully answered orders, 110 of 36,054 dropped characters
   get through. You accepted this limit when choices were added, and README.md warns of it. Rule 6
   in NOTES.md doesn't mention the exception.
2. **Swapped or reused numbers aren't noticed.** With 15 and 16 swapped in the list, `5T54X` reads
   as leather, and not rubber. You accepted this too.
3. **Rewording a question on only some of its lines makes it two questions,** though README.md says
   that lines can be reworded while tickets are out. With `colour` on the line of choice 18 alone,
   `24T747K` shows both `color: black` and `colour (not given)`. The counter then refuses
   `sole:rubber:black`, and accepts `sole:rubber:black:natural`. Should README.md warn of that?
4. **A list that's cut short in its last words still loads.** Without the last seven bytes, `T5MLD`
   shows `color: dark`, and not `dark brown`. Refusing a list with no final line break would catch
   it, but would stop some lists that load today.
5. **Two wrong characters can pass in a code of 25 or more,** as FORMAT.md says. With repairs 1 to
   23 listed, `2222222222222222222222449` copied as `3222222222222222222222349` moves repair 1 to
   the right shoe, and takes repair 23 off the left.

## 2027-01-06, a second review, at 02716c7
**No bug found.**

Tried, on the built program, where the first review hadn't looked:
- Other slips: a character moved two places, two swaps, a swap at a distance, and a code that's
  reversed, written twice or missing either end. A separate model counted them over the 91,770
  orders of up to four repairs from repairs.txt, and the 3,599 fully answered ones from
  repairs-with-choices.txt. The program agreed with it on a sample of about 3,400.
- 16,854 codes in small letters whose first character was mistyped as `-`. All were refused.
- 144,681 Unicode characters in names and descriptions, through `encode`, `decode` and `list`. Each
  name was also typed in capitals, in small letters, and with its accents apart.
- Joined, shortened and one-dash options, a space in an order or a code, and odd file names.
- Lists that were joined, sorted, saved as UTF-16 or with lone CRs, or lost a choice while a ticket
  was out. `list` was piped back in as a list, and a list was replaced during 1,500 runs.
- A slow reader of the output, a closed or full standard error, lines of 5 MB, a letter with 600,000
  accents, and 200,000 numbers that are 2^40 apart. The large inputs each took under half a second.

### For the owner to decide
None of these breaks the spec, but each gives a wrong answer with exit code 0.

1. **A character that's moved two places can read as another order.** With repairs.txt, `2R4VF` is
   a heel on the left and insoles on both. Copied as `R42VF`, the heel is gone, and both shoes get
   glue. About one such slip in 48 gets through (15,870 of 764,338), which is five times the rate
   for a dropped character. So does one in 133 of two separate swaps. Should README.md's "Slips that
   can get through" name these?
2. **A code that has lost its end can read as part of the order.** With repairs.txt, `2277M` is a
   heel and a sole on the left and tips on both. Torn to `227`, it's the heel alone. About one in
   560 gets through, of codes that lose two or more last characters. README.md warns only of one
   dropped character.
3. **Questions that only look alike seem to get two answers.** Under `2 sole: new sole`, list
   `choice 15 sole, sole color: black` and `choice 16 sole, sole color: natural`, with a no-break
   space in the second question. The counter refuses `sole:black` and accepts `sole:black:natural`,
   and `5T22X5` shows both `sole color: black` and `sole color: natural`. This follows from your
   decision that names that only look alike are different.
4. **A line of the list can vanish into the one above it.** If two lists are joined, and the first
   has no final line break, `1 heel: new heel2 sole: new sole` loads, and `227`, a heel alone, shows
   `new heel2 sole: new sole`. And a comment runs on past a lone CR, as NOTES.md says. So with
   `14 dye: dye the leather<LF># colors<CR>choice 19 dye, color: black<CR>`, `encode --left dye`
   prints `T5XC` without asking for the color.
