// For test/example_files.sh. Prints files with checks, or with a user's own pairs, templates or
// grouping, each after its name.

import variants { Document, Pair, Syntax, c_preprocessor }
import ./custom_syntaxes {
  from_environment, groupless_c, native_c, native_python, native_shell, nonzero_c, unspaced_c,
  with_pairs,
}
import ./languages { python, shell }
import ./platforms { needs_debug, platform_file, pollers_header }

fn print_header(name: Str, take file: Document, syntax: Syntax) {
  header = pollers_header(file, has_checks: true)
  Console.print("==> {name}\n{header.render(syntax)}")
}

fn print_ending_with(last_line: Str, name: Str, take file: Document, syntax: Syntax) {
  file.add_checks()
  file.add(:always, last_line)
  Console.print("==> {name}\n{file.render(syntax)}")
}

fn print_with_pairs() {
  print_header("native.h", platform_file([needs_debug]), native_c)

  var header = platform_file([])
  header.add(:all_of([:equals("OS", "WINDOWS"), :on("DEBUG"), :on("ASAN")]), "int trace;")
  Console.print("==> trace.h\n{header.render(native_c)}")

  var script = platform_file([])
  script.add(:on("DEBUG"), "echo on")
  Console.print("==> log.sh\n{script.render(native_shell)}")

  var program = platform_file([])
  program.add(:always, "import sys")
  print_ending_with("print('ready')", "native.py", program, native_python)
  program.add(:equals("OS", "WINDOWS"), "SEP = ';'")
  program.add(:differs("OS", "WINDOWS"), "SEP = ':'")
  Console.print("==> separator.py\n{program.render(native_python)}")
}

fn print_with_variables() {
  var program = platform_file([])
  program.add(:always, "import os")
  program.add(:on("DEBUG"), "DEBUG = True")
  program.add(:off("DEBUG"), "DEBUG = False")
  program.add(:always, "print(DEBUG)")
  syntax = with_pairs([Pair { ..from_environment, variables: [] }], python)
  Console.print("==> settings.py\n{program.render(syntax)}")
}

fn print_with_templates() {
  var header = platform_file([])
  header.add(:all_of([:off("DEBUG"), :on("ASAN")]), "int a;")
  for (name, syntax) in [("nonzero.h", nonzero_c), ("unspaced.h", unspaced_c)] {
    Console.print("==> {name}\n{header.render(syntax)}")
    print_ending_with("ready", "checked_{name}", platform_file([needs_debug]), syntax)
  }

  var script = platform_file([])
  script.add(:all_of([:on("DEBUG"), :on("ASAN")]), "echo a")
  one_or_yes = Syntax { ..shell, on: `[ "$<name>" = 1 ] || [ "$<name>" = yes ]` }
  Console.print("==> yes.sh\n{script.render(one_or_yes)}")
}

fn print_with_no_group() {
  var header = platform_file([])
  header.add(:all_of([:any_of([:on("DEBUG"), :on("ASAN")]), :equals("OS", "MAC")]), "int a;")
  Console.print("==> groupless.h\n{header.render(groupless_c)}")
}

fn main() {
  print_header("poller.h", platform_file(), c_preprocessor)
  print_header("no_elif.h", platform_file(), Syntax { ..c_preprocessor, else_if: none })
  no_mac_debug = platform_file(allowed: :any_of([:differs("OS", "MAC"), :off("DEBUG")]))
  print_header("no_mac_debug.h", no_mac_debug, c_preprocessor)

  var script = platform_file()
  script.add(:always, "#!/bin/sh")
  print_ending_with("echo ready", "ready.sh", script, shell)
  print_ending_with("print('ready')", "ready.py", platform_file(), python)

  print_ending_with("ready", "one.h", Document.new([:choice("ARCH", ["X86"])]), c_preprocessor)
  many = Document.new([:choice("BOARD", List.filled_by(1000, i => "MODEL_{i}"))])
  print_ending_with("ready", "many.h", many, c_preprocessor)
  print_with_pairs()
  print_with_variables()
  print_with_templates()
  print_with_no_group()
}
