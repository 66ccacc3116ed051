// What the two check characters have to be (FORMAT.md, "Check characters").
part of checks

pub spec fn plain_check(body: [Symbol]) -> Int { body.sum() % 23 }

pub spec fn weighted_check(body: [Symbol]) -> Int {
  claim 0 <= result < 23

  last = body.last() else return 1
  (5 * weighted_check(body[..body.size - 1]) + last) % 23
}

// The code ends with the check characters of the rest of it.
pub spec fn passes(code: [Symbol]) -> Bool {
  code.size >= 2
    and code[code.size - 2] == plain_check(code[..code.size - 2])
    and code[code.size - 1] == weighted_check(code[..code.size - 2])
}
