// C's numbers may have apostrophes in them, which begin no character.

import variants { c_preprocessor }
import ./rendering { debug, line_at_fault, rendered }

test "a number doesn't hide the string or the comment that a guard is in" {
  (start, end) = each(
    (`auto q = f(5'000, R"(`, `)");`),
    ("int n = 0xAB'CD; /* a", "*/"),
    (`char c = u8'"'; /* a`, "*/"),
  )

  expect line_at_fault([(:always, start), (debug, "hello"), (:always, end)], c_preprocessor)
    == start
}

test "a number doesn't hide the comment at the end of its line" {
  line = "int n = 1'000; // don't scan logs/*.txt"
  expect rendered([(:always, line), (debug, "int dbg;")], c_preprocessor)
    == "{line}\n#if defined(DEBUG)\nint dbg;\n#endif\n"
}

// Each is whole, so it can't change how the rest of its line is read.
const tokens: List<Text> = [
  "7",
  "1'000",
  "1'000'000uLL",
  "0xA'b'C'd",
  "0b1'0",
  "1'0.5",
  ".5'0",
  "1.e1'0",
  "1e-1'0",
  "0x1.A'Bp1",
  "1'0_km",
  "'1'",
  `'"'`,
  `'\''`,
  "u8'a'",
  `u8'"'`,
  "L'1'",
  "x1'a'",
  "é1'a'",
  "a.b2'c'",
  `1'"'`,
  "'0'...'9'",
  `"1'"`,
  `"/*"`,
  `R"(1'0")"`,
  "/* 1'0' */",
]

test "only what follows a line's whole tokens decides whether a guard can" (picks: List<(u8, u8)>) {
  gaps = [" ", ",", ")*("]
  start = picks.map(((token, gap)) => tokens[Int(token) % tokens.size] + gaps[gap % 3]).join("")
  (end, is_open) = each((`R"(`, true), ("/* it's", true), ("// it's /*", false), (`"'/*"`, false))
  line = start + end
  expect line_at_fault([(:always, line), (debug, "a")], c_preprocessor)
    == if is_open { some(line) } else { none }
}
