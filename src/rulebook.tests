fn rulebook_from(text: Str) -> Rulebook { Rulebook(json.decode<WrittenRules>(text)) }

const sample: Text = `{"contains": {"orders": ["depth"], "depth": ["top"]}, "bundles": [`
  + `{"code": "rates", "feeds": ["bonds", "swaps"]},`
  + `{"code": "cash", "feeds": ["top", "bonds"]},`
  + `{"code": "markets", "feeds": ["top", "swaps", "metals"]}]}`

// The products for these feeds under the sample rules, in alphabetical order.
fn counted(feeds: [Code]) -> Text {
  rulebook_from(sample)
    .products(Set.of(feeds))
    .map(product => match product {
      :feed(code) | :bundle(code) => code
    })
    .sorted()
    .join(" ")
}

test "only the most detailed feed is charged" {
  expect counted([]) == ""
  expect counted(["top"]) == "top"
  expect counted(["top", "orders", "metals"]) == "metals orders"
}

test "a bundle takes the place of its feeds, if the user has them all" {
  expect counted(["top", "bonds"]) == "cash"
  expect counted(["top", "swaps"]) == "swaps top"
}

test "a bundle doesn't charge again for a feed that a more detailed one contains" {
  expect counted(["depth", "top", "bonds"]) == "bonds depth"
}

test "of two bundles that share a feed, the larger applies, and then the one listed first" {
  expect counted(["top", "bonds", "swaps", "metals"]) == "bonds markets"
  expect counted(["top", "bonds", "swaps"]) == "rates top"
}

test "flawed rules are refused" {
  expect rulebook_from(`{"contains": {"a": ["a"]}}`) fails Flaw.feed_contains_itself
  expect rulebook_from(
    `{"contains": {"a": ["b"], "c": ["a"], "b": ["c"]}}`
  ) fails Flaw.feed_contains_itself
  expect rulebook_from(sample.replace("cash", "rates")) fails Flaw.repeated_bundle
  expect rulebook_from(sample.replace(`"bonds", "swaps"`, `"bonds"`)) fails Flaw.bundle_too_small
  expect rulebook_from(
    sample.replace("metals", each("top", "orders"))
  ) fails Flaw.bundle_overlaps_itself
}
