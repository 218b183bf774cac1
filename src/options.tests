fn platforms() -> Options {
  Options.new([:choice("OS", ["LINUX", "MAC", "WIN"]), :flag("DEBUG")], 6)
}

// A configuration's number is its OS, plus 3 if DEBUG is on.
fn selected(condition: Condition) -> List<Size> {
  options = platforms()
  options.space.select(options.resolve(condition), options.space.everything()).list()
}

test "each kind of condition selects its configurations" {
  expect selected(:always) == [0, 1, 2, 3, 4, 5]
  expect selected(:on("DEBUG")) == [3, 4, 5]
  expect selected(:off("DEBUG")) == [0, 1, 2]
  expect selected(:equals("OS", "MAC")) == [1, 4]
  expect selected(:differs("OS", "MAC")) == [0, 2, 3, 5]
  expect selected(:all_of([:equals("OS", "MAC"), :on("DEBUG")])) == [4]
  expect selected(:any_of([:equals("OS", "MAC"), :on("DEBUG")])) == [1, 3, 4, 5]
  expect selected(:none_of([:equals("OS", "MAC"), :on("DEBUG")])) == [0, 2]
}

test "a name that wasn't declared is refused, however deep it is" {
  expect selected(:on("DEBUGG")) fails :unknown_flag("DEBUGG")
  expect selected(:off("OS")) fails :unknown_flag("OS")
  expect selected(:equals("DEBUG", "1")) fails :unknown_choice("DEBUG")
  expect selected(:any_of([:always, :differs("OS", "mac")])) fails :unknown_value("OS", "mac")
}

test "options that make no sense are refused" {
  expect Options.new([:flag("A"), :choice("A", ["x"])], 9) fails :repeated_option("A")
  expect Options.new([:choice("A", ["x", "y", "x"])], 9) fails :repeated_value("A", "x")
  expect Options.new([:choice("A", [])], 9) fails :no_values("A")

  name = each("", " ", "a\nb", "a\rb")
  expect Options.new([:flag(name)], 9) fails :bad_name(_)
  expect Options.new([:choice("A", [name])], 9) fails :bad_name(_)
}

test "the limit counts combinations, even too many for an Int" {
  expect Options.new(platforms().declared, 6) succeeds
  expect Options.new(platforms().declared, 5) fails :too_many_configurations(5)
  expect Options.new([], 1) succeeds
  expect Options.new([], 0) fails :too_many_configurations(0)

  flags = List.filled_by(100, i => Option.flag("F{i}"))
  expect Options.new(flags, 1 << 56) fails :too_many_configurations(_)
}
