// What requirements do, whether or not there are checks.

import variants { Condition, Document, OptionError, Requirement, c_preprocessor }
import ./platforms { asan_on_windows, needs_debug, platform_file, platform_options }

test "a requirement drops lines and shortens guards" {
  var file = platform_file()
  file.add(asan_on_windows, "never")
  file.add(needs_debug.condition, "always")
  file.add(:all_of([:on("ASAN"), :on("DEBUG"), :differs("OS", "WINDOWS")]), "asan")
  expect file.render(c_preprocessor) == "always\n#if defined(ASAN)\nasan\n#endif\n"
}

test "a configuration has to meet both the requirements and allowed" {
  var file = platform_file(allowed: :off("DEBUG"))
  file.add(:on("ASAN"), "never")
  expect file.render(c_preprocessor) == ""
}

test "a requirement is refused as allowed is" {
  (condition, failure) = each<(Condition, OptionError)>(
    (:on("TSAN"), :unknown_flag("TSAN")),
    (:equals("ARCH", "X86"), :unknown_choice("ARCH")),
    (:differs("OS", "BSD"), :unknown_value("OS", "BSD")),
    (:all_of([:on("ASAN"), :off("DEBUG")]), :nothing_allowed),
  )

  requirements = [needs_debug, Requirement { condition, message: "no" }]
  expect Document.new(platform_options, requirements: requirements) fails failure
  expect platform_file(allowed: condition) fails failure
}

test "a message that's blank or has a line break is refused" {
  message = each("", " \t", "a\nb", "a\n", "a\rb")
  expect platform_file([
    needs_debug,
    Requirement { condition: :always, message },
  ]) fails :bad_message(_)
  expect "{OptionError.bad_message(" ")}" == `the message " " is blank or has a line break`
}
