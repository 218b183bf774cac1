// Where a word ends, which src/words.stet has two answers for.

import variants { c_preprocessor }
import ./rendering { debug, line_at_fault }

test "a letter outside ASCII is part of a name, but not of a keyword or a string's prefix" {
  expect line_at_fault([(debug, "#define DEBUGé")], c_preprocessor) is none
  expect line_at_fault([(debug, "#endifé")], c_preprocessor) == "#endifé"
  expect line_at_fault([(debug, `éR"(`)], c_preprocessor) == `éR"(`
}

test "a letter in ASCII is part of all three" {
  line = each("#define DEBUGe", "#endife", `eR"(`)
  expect line_at_fault([(debug, line)], c_preprocessor) is none
}
