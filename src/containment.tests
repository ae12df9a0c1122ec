fn containment_of(pairs: [(Code, Code)]) -> Containment {
  var containment = Containment()
  for (outer, inner) in pairs { expect containment.add(outer, inner) }
  containment
}

test "a feed contains whatever its inner feeds do, in whichever order they were added" {
  pairs: List<(Code, Code)> = [("orders", "depth"), ("depth", "top")]
  containment = containment_of(if each(true, false) { pairs } else { pairs.reversed() })
  expect containment.contains("orders", "top") and not containment.contains("top", "orders")
  expect containment.outermost(Set.of<Code>(["top", "orders", "bonds"]))
    == Set.of<Code>(["orders", "bonds"])
}

test "no feed contains itself" {
  var containment = containment_of([("orders", "depth"), ("depth", "top")])
  expect not containment.add("top", each("top", "depth", "orders"))
}
