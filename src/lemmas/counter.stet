// The lemma behind the counter's theorem.
part of counter

proof fn answers_differ(
  shop: Catalog,
  repair: RepairNumber,
  names: [Text],
  i: Int,
  j: Int,
  a: ChoiceNumber,
  b: ChoiceNumber,
) {
  require are_answers(shop, repair, names), 0 <= i < j < names.size
  require shop.choice_called(repair, names[i]) == a, shop.choice_called(repair, names[j]) == b
  claim not shop.is_same_question(a, b)
}
