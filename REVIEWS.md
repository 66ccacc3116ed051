# Reviews

## 2027-01-06, at 0cbb887
**No bug found.**

Tried, on the built program:
- 700 random lists, about 3,300 orders and 6,700 codes, against a separate model of FORMAT.md and
  the `--together` ticket. They had many scripts, mixed case and accents, CR LF, numbers up to
  2^63 - 1, and words that look like headings or options. Each code was read with and without
  `--together`, including codes with a stray choice, two answers or an unlisted number.
- Every wrong ASCII character and every swap in four codes, codes that look like options, repeated
  and misplaced options, and a full or closed standard output.
- Lists that are empty, doubled, cut short, not UTF-8, piped in or reached through a link.
- A code of 131,000 repairs, 50,000 options, and one repair with 200,000 choices or questions. Each
  took under half a second.

### For the owner to decide
None of these breaks the spec, but each gives a wrong answer with exit code 0. All but the last use
repairs-with-choices.txt.

1. **A dropped character can show a choice that wasn't made.** `7T2379F` is a natural sole on each
   shoe, leather on the left and rubber on the right. Copied as `7T379F`, both soles are black, and
   the right one is leather. Over all 3,599 fully answered orders, 110 of 36,054 dropped characters
   get through. You accepted this limit when choices were added, and README.md warns of it. Rule 6
   in NOTES.md doesn't mention the exception.
2. **Swapped or reused numbers aren't noticed.** With 15 and 16 swapped in the list, `5T54X` reads
   as leather, and not rubber. You accepted this too.
3. **Rewording a question on only some of its lines makes it two questions,** though README.md says
   that lines can be reworded while tickets are out. With `colour` on the line of choice 18 alone,
   `24T747K` shows both `color: black` and `colour (not given)`. The counter then refuses
   `sole:rubber:black`, and accepts `sole:rubber:black:natural`. Should README.md warn of that?
4. **A list that's cut short in its last words still loads.** Without the last seven bytes, `T5MLD`
   shows `color: dark`, and not `dark brown`. Refusing a list with no final line break would catch
   it, but would stop some lists that load today.
5. **Two wrong characters can pass in a code of 25 or more,** as FORMAT.md says. With repairs 1 to
   23 listed, `2222222222222222222222449` copied as `3222222222222222222222349` moves repair 1 to
   the right shoe, and takes repair 23 off the left.
