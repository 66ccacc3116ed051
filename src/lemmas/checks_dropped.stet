// Which dropped or extra symbols the checks miss (FORMAT.md, "Dropped and extra characters").
part of checks

// Either code may be the one that was meant. The symbol that one of them lacks is in the body.
pub proof fn miss_only_an_idle_zero(longer: [Symbol], shorter: [Symbol], at: Int) {
  require passes(longer) or passes(shorter)
  require 0 <= at < longer.size - 2, shorter == longer.without(at)
  claim (passes(longer) and passes(shorter)) == is_idle_zero(longer, at)

  effect_of_a_dropped_symbol(longer[..longer.size - 2], shorter[..shorter.size - 2], at)
}

// A zero adds nothing to the plain check, and leaves a weighted check of 0 as it is.
pub spec fn is_idle_zero(symbols: [Symbol], at: Int) -> Bool {
  0 <= at < symbols.size and symbols[at] == 0 and weighted_check(symbols[..at]) == 0
}

proof fn effect_of_a_dropped_symbol(longer: [Symbol], shorter: [Symbol], at: Int) {
  require 0 <= at < longer.size, shorter == longer.without(at)
  claim longer.sum() == shorter.sum() + longer[at]
  claim if longer[at] == 0 {
    (weighted_check(longer) == weighted_check(shorter)) == (weighted_check(longer[..at]) == 0)
  }

  last = longer.size - 1
  if at < last {
    effect_of_a_dropped_symbol(longer[..last], shorter[..last - 1], at)
  }
}
