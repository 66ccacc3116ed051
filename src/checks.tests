// The examples in FORMAT.md.
expect of([0, 1, 1]) == [2, 16]
expect of([18, 18, 11]) == [1, 9]

// The checks are linear, so what a slip does to them doesn't depend on the body, and one will do.
test "any two wrong characters are caught in a code of 24 characters" {
  body = List.filled(24 - count, Symbol(0))
  written = of(body)
  for first in 0..body.size {
    for first_symbol in 1..radix {
      var slip = copy body
      slip[first] = first_symbol

      // Both checks move, so a second slip in one of them can't hide the first.
      expect of(slip)[0] != written[0] and of(slip)[1] != written[1]

      for second in first + 1..body.size {
        for second_symbol in 1..radix {
          slip[second] = second_symbol
          expect of(slip) != written
        }

        slip[second] = 0
      }
    }
  }
}

test "in a code of 25 characters, two wrong ones can pass" {
  expect of([1] + List.filled(21, Symbol(0)) + [22]) == of(List.filled(25 - count, Symbol(0)))
}
