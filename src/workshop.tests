import ./catalog

test "a description that looks like a heading stays under its own shoe" {
  shop = catalog.parse("1 odd: Right shoe: no repairs\n2 sole: new sole\n3 sew: Left shoe:")
  expect work_for(shop, "2334N").in_words()
    == "Left shoe:\n  - Right shoe: no repairs\nRight shoe:\n  - new sole\n  - Left shoe:\n"
}
