// The two check characters (FORMAT.md, "Check characters").
part specs/checks, lemmas/checks, lemmas/checks_dropped, lemmas/checks_two_wrong

import ./alphabet { Symbol, radix }

pub const count = 2

// Returns the check characters that follow this body.
pub fn of(body: [Symbol]) -> [Symbol; count] {
  claim result[0] == plain_check(body) and result[1] == weighted_check(body)

  var plain: Symbol = 0, weighted: Symbol = 1
  for symbol in body {
    plain = (plain + symbol) % radix
    weighted = (5 * weighted + symbol) % radix
  }

  [plain, weighted]
}
