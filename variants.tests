fn header() -> Document {
  Document.new([:choice("OS", ["LINUX", "MAC", "WIN"]), :flag("DEBUG")])
}

test "a document with no lines is an empty file" { expect header().render(c_preprocessor) == "" }

test "lines are written under their guards" {
  var file = header()
  file.add(:always, "#pragma once")
  file.add(:on("DEBUG"), "int checks;")
  file.add(:none_of([:off("DEBUG")]), "int traces;")
  expect file.render(c_preprocessor) == """
    #pragma once
    #if defined(DEBUG)
    int checks;
    int traces;
    #endif

    """
}

test "a syntax can end a section by indentation, and an empty line gets none" {
  var file = header()
  file.add(:on("DEBUG"), "a = 1\n\nb = 2")
  file.add(:always, "c = 3")
  python = Syntax { ..c_preprocessor, open: "if <guard>:", close: none, on: "<name>", indent: "  " }
  expect file.render(python) == "if DEBUG:\n  a = 1\n\n  b = 2\nc = 3\n"
}

test "a text is split into lines, which get the syntax's newline" {
  var file = header()
  for text in ["a\r\nb\n", "", "\n", "c"] { file.add(:always, text) }
  expect file.render(Syntax { ..c_preprocessor, newline: "\r\n" }) == "a\r\nb\r\n\r\n\r\nc\r\n"
}

test "each line of a template gets the indent and the newline" {
  var file = header()
  file.add(:on("DEBUG"), "a")
  file.add(:all_of([:on("DEBUG"), :equals("OS", "MAC")]), "")

  line_break = each("\n", "\r\n")
  syntax = Syntax {
    ..c_preprocessor,
    open: "if <guard>{line_break}then",
    close: "fi{line_break}",
    filler: "skip{line_break}skip",
    indent: " ",
    newline: "\r\n",
  }

  expected =
    "if defined(DEBUG)\nthen\n a\n if defined(OS_MAC)\n then\n\n  skip\n  skip\n fi\n\nfi\n\n"
  expect file.render(syntax) == expected.replace("\n", "\r\n")
}

test "any line is written as it was given, after its indent" (texts: List<Text>) {
  var file = header(), expected = ""
  for text in texts + ["x", "x", " x\t", "", "", " ", "<guard> <name>"] {
    line = text.replace("\n", "").replace("\r", "")
    file.add(:on("DEBUG"), line)
    expected.add(if line.is_empty() { "\n" } else { "> {line}\n" })
  }

  syntax = Syntax { ..c_preprocessor, indent: "> ", continuation: none, keywords: none, spans: [] }
  expect file.render(syntax) == "#if defined(DEBUG)\n{expected}#endif\n"
}

test "a byte order mark is kept" {
  var file = header()
  text = each("\u{feff}", "\u{feff}a", "a\n\u{feff}b")
  file.add(:always, text)
  expect file.render(c_preprocessor) == "{text}\n"
}

test "a text that's refused adds nothing" {
  var file = header()
  expect file.add(:always, each("a\nb\rc", "a\r", "a\r\r\n")) fails LoneCarriageReturn {}
  expect file.add(:on("TRACE"), "a") fails OptionError.unknown_flag("TRACE")
  expect file.render(c_preprocessor) == ""
}

test "a line that no allowed configuration gets is dropped" {
  var file = Document.new([:flag("A"), :flag("B")], allowed: :any_of([:on("A"), :on("B")]))
  file.add(:none_of([:on("A"), :on("B")]), "never")
  file.add(:any_of([:on("B"), :on("A")]), "always")
  expect file.render(c_preprocessor) == "always\n"
}

test "some configuration has to be allowed" {
  expect Document.new([:flag("A")], :all_of([:on("A"), :off("A")])) fails :nothing_allowed
}

test "a faulty syntax is refused, even if no line needs a guard" {
  expect header().render(Syntax { ..c_preprocessor, open: "#if" }) fails SyntaxError.no_guard_slot(
    _
  )
}

test "a constant inside a condition isn't written" {
  var file = header()
  file.add(:any_of([:none_of([:always]), :all_of([:always, :on("DEBUG")])]), "a")
  expect file.render(c_preprocessor) == "#if defined(DEBUG)\na\n#endif\n"
}

test "sixteen flags are within the default limit, and a caller can raise it" {
  flags = List.filled_by(17, i => Option.flag("F{i}"))
  expect Document.new(flags[..16]) succeeds
  expect Document.new(flags) fails :too_many_configurations(65_536)
  expect Document.new(flags, max_configurations: 131_072) succeeds
}

test "a failure's message names what's at fault" {
  expect "{OptionError.unknown_value("OS", "mac")}" == "the choice OS has no value mac"
  expect "{OptionError.too_many_configurations(8)}"
    == "the options have more than 8 combinations, which is max_configurations"
  expect "{SyntaxError.no_guard_slot("#if")}" == `the template "#if" has no <guard>`
  expect "{Clash.unpaired_directive("#else")}"
    == "the line #else has no partner under the same guard"
  expect "{Clash.open_across_directive("/* x")}"
    == "a guard changes inside a string or a comment that goes on from the line /* x"
  expect "{SyntaxError.unwritable_name("3D")}" == "the syntax can't write the name 3D"
  expect "{SyntaxError.unwritable_value("ARCH", "x86-64")}"
    == "the syntax can't write the value x86-64 of ARCH"
  expect "{Clash.empty_branch("if A:")}"
    == "the branch if A: has no statement, and the syntax has no filler"
}

test "the C preset refuses an option that wouldn't make a macro's name" {
  var file = Document.new([:choice("ARCH", ["arm", "x86-64"])])
  file.add(:equals("ARCH", "x86-64"), "a")
  expect file.render(c_preprocessor) fails SyntaxError.unwritable_value("ARCH", "x86-64")

  name = each("NO-GUI", "3D", "A B", "A) || defined(B")
  option = each(Option.flag(name), :choice(name, ["a", "b"]))
  expect Document.new([option]).render(c_preprocessor) fails SyntaxError.unwritable_name(_)
}

test "every option and value is checked against the syntax, wherever it's declared" {
  values: List<Text> = ["x", "y", "z"]
  at = each(0..3)
  odd = Document.new([:flag("A"), :choice("B", values[..at] + ["x-y"] + values[at..])])
  expect odd.render(c_preprocessor) fails SyntaxError.unwritable_value("B", "x-y")

  alike = Document.new([:choice("B", values), :flag("B_{values[at]}")])
  expect alike.render(c_preprocessor) fails SyntaxError.ambiguous_test(_)
}

test "a value only has to suit the syntax that it's written in" {
  var file = Document.new([:choice("ARCH", ["arm", "x86-64"])])
  file.add(:equals("ARCH", "x86-64"), "a")
  quoting = Syntax { ..c_preprocessor, equals: "<name> == '<value>'", values: :without("'") }
  expect file.render(quoting) == "#if ARCH == 'x86-64'\na\n#endif\n"
  expect Document.new([:choice("BITS", ["32", "64"])]).render(c_preprocessor) succeeds
}
