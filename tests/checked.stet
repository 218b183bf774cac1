// For test/checks.sh. Prints files with checks, each after a line that has its name.

import variants { Document, Syntax, c_preprocessor }
import ./languages { python, shell }
import ./sanitizer { sanitized }

fn print_header(name: Str, take file: Document, syntax: Syntax) {
  file.add(:always, "#pragma once")
  file.add_checks()
  file.add(:equals("OS", "LINUX"), "int epoll;")
  file.add(:equals("OS", "MAC"), "int kqueue;")
  file.add(:equals("OS", "WINDOWS"), "int iocp;")
  Console.print("==> {name}\n{file.render(syntax)}")
}

fn print_ending_with(last_line: Str, name: Str, take file: Document, syntax: Syntax) {
  file.add_checks()
  file.add(:always, last_line)
  Console.print("==> {name}\n{file.render(syntax)}")
}

fn main() {
  print_header("poller.h", sanitized(), c_preprocessor)
  print_header("no_elif.h", sanitized(), Syntax { ..c_preprocessor, else_if: none })
  no_mac_debug = sanitized(allowed: :any_of([:differs("OS", "MAC"), :off("DEBUG")]))
  print_header("no_mac_debug.h", no_mac_debug, c_preprocessor)

  var script = sanitized()
  script.add(:always, "#!/bin/sh")
  print_ending_with("echo ready", "ready.sh", script, shell)
  print_ending_with("print('ready')", "ready.py", sanitized(), python)

  print_ending_with("ready", "one.h", Document.new([:choice("ARCH", ["X86"])]), c_preprocessor)
  many = Document.new([:choice("BOARD", List.filled_by(1000, i => "MODEL_{i}"))])
  print_ending_with("ready", "many.h", many, c_preprocessor)
}
