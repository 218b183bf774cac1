// For test/languages.sh. Prints a program in the language that its argument names, which has random
// documents, each once for every allowed configuration. With "expected", prints what they all have
// to print.

import random { Rng }
import variants { Document, Option, Syntax }
import ./languages
import ./samples { Configuration, all_configurations, meets }

type Language = c | python | shell
type Kind = statement | block | comment | empty

fn Language.syntax(self) -> Syntax {
  match self {
    :c => variants.c_preprocessor
    :python => languages.python
    :shell => languages.shell
  }
}

// A statement or a block prints the label.
fn Language.text(self, kind: Kind, label: Str) -> Text {
  match (self, kind) {
    (_, :empty) => ""
    (:c, :comment) => "// {label}"
    (_, :comment) => "# {label}"
    (:c, :statement) => label
    (:c, :block) => "#if 0\n#else\n{label}\n#endif"
    (:python, :statement) => "print('{label}')"
    (:python, :block) => "if False:\n  pass\nelse:\n  print('{label}')"
    (:shell, :statement) => "echo {label}"
    (:shell, :block) => "if true; then\n  echo {label}\nfi"
  }
}

fn Language.set_flag(self, name: Str, is_on: Bool) -> Text {
  match self {
    :c => if is_on { "#define {name}" } else { "#undef {name}" }
    :python => "{name} = {if is_on { "True" } else { "False" }}"
    :shell => "{name}={if is_on { "1" } else { "" }}"
  }
}

fn Language.print_settings(self, options: [Option], configuration: Configuration) {
  for option in options {
    match option {
      :flag(name) => Console.print(@set_flag(name, configuration.has(name)))
      :choice(name, values) => for value in values {
        is_chosen = configuration.has("{name}_{value}")
        if self is :c {
          Console.print(@set_flag("{name}_{value}", is_chosen))
        } else if is_chosen {
          Console.print("{name}='{value}'")
        }
      }
    }
  }
}

fn print_document(seed: Int, wanted: Language?) {
  var rng = random.new(seed)
  options = samples.random_options(edit rng, 4)
  rule = samples.random_rule(edit rng, options)
  lines = samples.random_conditions(edit rng, options)
    .map(condition => (condition, Kind.all[rng.below(Kind.all.size)]))
  allowed = all_configurations(options).filter(configuration => meets(configuration, rule))
  if allowed.is_empty() { return }

  if wanted is some(language) {
    var document = Document.new(options, rule)
    for i, (condition, kind) in lines { document.add(condition, language.text(kind, "{i}")) }
    file = document.render(language.syntax())
    for number, configuration in allowed {
      language.print_settings(options, configuration)
      Console.print(language.text(:statement, "seed_{seed}_configuration_{number}"))
      Console.print(file)
    }
  } else {
    for number, configuration in allowed {
      Console.print("seed_{seed}_configuration_{number}")
      for i, (condition, kind) in lines {
        if kind is :statement | :block and meets(configuration, condition) { Console.print("{i}") }
      }
    }
  }
}

fn main() {
  [name] = Env.args() else panic("give c, python, shell or expected")
  for seed in 0..300 { print_document(seed, Language.from_name("{name}")) }
}
