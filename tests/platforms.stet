// The tests' usual example, which is a program for three systems with the flags DEBUG and ASAN.

import variants { Condition, Document, Option, Requirement }

pub const platform_options: List<Option> = [
  :choice("OS", ["LINUX", "MAC", "WINDOWS"]),
  :flag("DEBUG"),
  :flag("ASAN"),
]

pub const needs_debug = Requirement {
  condition: :any_of([:off("ASAN"), :on("DEBUG")]),
  message: "ASAN needs DEBUG",
}

pub const not_on_windows = Requirement {
  condition: :any_of([:off("ASAN"), :differs("OS", "WINDOWS")]),
  message: "no ASAN on Windows",
}

pub const asan_on_windows: Condition = :all_of([:on("ASAN"), :equals("OS", "WINDOWS")])

// A document with no lines yet.
pub fn platform_file(
  requirements: [Requirement] = [needs_debug, not_on_windows],
  allowed: Condition = :always,
) -> Document {
  Document.new(platform_options, allowed, requirements: requirements)
}

// A header with a line for each system.
pub fn pollers_header(take file: Document, has_checks: Bool) -> Document {
  file.add(:always, "#pragma once")
  if has_checks { file.add_checks() }
  file.add(:equals("OS", "LINUX"), "int epoll;")
  file.add(:equals("OS", "MAC"), "int kqueue;")
  file.add(:equals("OS", "WINDOWS"), "int iocp;")
  file
}
