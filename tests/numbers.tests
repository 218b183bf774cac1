// C's numbers may have apostrophes in them, which begin no character.

import variants { c_preprocessor }
import ./documents { debug, line_at_fault, rendered }

test "a number doesn't hide the string or the comment that a guard is in" {
  (start, end) = each(
    (`auto q = f(5'000, R"(`, `)");`),
    ("int n = 0xAB'CD; /* a", "*/"),
    (`char c = u8'"'; /* a`, "*/"),
  )

  expect line_at_fault([(:always, start), (debug, "hello"), (:always, end)], c_preprocessor)
    == start
}

test "a number doesn't hide the comment at the end of its line" {
  line = "int n = 1'000; // don't scan logs/*.txt"
  expect rendered([(:always, line), (debug, "int dbg;")], c_preprocessor)
    == "{line}\n#if defined(DEBUG)\nint dbg;\n#endif\n"
}
