// Generated pieces of what a failing test prints, which are easy to mistake for one another.

// A line of a program's own output.
pub table OutputLine | text: Str {
  plain              | "Total 12.60"
  indented           | "  two teas"
  blank              | ""
  place              | "  at the station"
  hour               | "\tat 12:30 (sharp)"
  least              | "    at least 3.5 items"
  banner             | "=== Totals ==="
  got                | "  got: 3"
  mail               | "Received: from relay"
  style              | "  left: 3px;"
  markup             | "<b>[4]</b>"
  equation           | "x == y"
}

// Some lines of output, with no space at either end.
pub data Output { middle: List<OutputLine> }

pub fn Output.lines(self) -> List<Str> { ["first"] + @middle.map(line => line.text) + ["last"] }

pub fn Output.text(self) -> Text { @lines().join("\n") }

// The first line of a stack trace.
pub table Frame | text: Str {
  java          | "\tat shop.CartTest.totals(CartTest.java:30)"
  java_native   | "\tat java.base/java.lang.Thread.sleep(Native Method)"
  node          | "    at TestContext.<anonymous> (/src/a.test.js:2:18)"
  node_bare     | "    at /src/a.test.js:2:18"
  node_builtin  | "    at JSON.parse (<anonymous>)"
  node_internal | "    at process.processTimers (node:internal/timers:519:7) \{"
  windows       | `    at total (C:\src\a.js:2:18)`
  dotnet        | "   at Shop.CartTest.Totals(Int32 count) in /src/CartTest.cs:line 30"
}
