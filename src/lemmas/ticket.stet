// The lemma that carries the checks' results from symbols over to characters.
part of ticket

proof fn symbols_match_where_characters_do(a: [u8], of_a: [Symbol], b: [u8], of_b: [Symbol]) {
  require spells(a, of_a), spells(b, of_b)
  claim every i in 0..a.size {
    every j in 0..b.size {
      (of_a[i] == of_b[j]) == (a[i].upper_ascii() == b[j].upper_ascii())
    }
  }
}
