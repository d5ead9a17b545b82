import ./pattern { are_matched }

// How runners report two texts that differ after `start`.
fn pointed_reports(start: Str) -> List<Text> {
  (blank, dashes) = (" ".repeat(start.size), "-".repeat(start.size))
  [
    "+ '{start}open'- '{start}paid'   {blank}^",
    "+ '{start}open'\n- '{start}paid'\n   {blank}^\nmore",
    "Expected: {start}paid\r\nBut was:  {start}open\r\n----------{dashes}^\r\nmore",
    "{start}open\n{"~".repeat(start.size)}^^^^",
    "- {start}open\n? {blank}- ^^\n+ {start}paid\n? {blank} ^^^",
    "assert a == b\n  - {start}open\n  ? {blank}- ^^\n  + {start}paid",
    "E   - \t{start}open\nE   ? \t{blank}++++",
    "- total {start.trim()}\n?       {"^".repeat(start.size)}",
  ]
}

test "no number changes a pattern by moving a pointer" (a: Int, b: Int) {
  (ones, others) = (pointed_reports("order {a} is "), pointed_reports("order {b} is "))
  for at, one in ones {
    expect pattern.of(one) == pattern.of(others[at])
    expect pattern.summary([one, others[at]])
      .contains("order {if a == b { "{a}" } else { "‹n›" }} is")
  }
}

// Python's difflib has nothing to point at in a row that only lacks a digit.
test "a pointer that's left out changes no pattern" {
  expect pattern.of("- total 9\n+ total 19\n?       +")
    == pattern.of("- total 7\n?       ^\n+ total 8\n?       ^")
}

test "a number that gains a digit isn't a change, though it moves a pointer or takes some padding" {
  [node_99, node_100] = [(99, 15), (100, 16)].map(((order, spaces)) => {
    heading = "Expected values to be strictly equal:+ actual - expected"
    "{heading}+ 'order {order} is open'- 'order {order} is paid'{" ".repeat(spaces)}^"
  }) else panic("two")

  expect are_matched(node_99, node_100)
  expect are_matched(
    "- took 99 ms: open\n?             - ^^",
    "- took 100 ms: open\n?              - ^^",
  )
  expect are_matched("count    9", "count   10")
  expect not are_matched(`name is "a b"`, `name is "a  b"`)
}
