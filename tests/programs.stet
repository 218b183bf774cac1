// For test/languages.sh. Prints a program in the language that its argument names, which has random
// documents, each once for every allowed configuration. With "expected", prints what they all have
// to print.

import random
import variants { Document, Pair, Subject, Syntax }
import ./languages { Language }
import ./samples { all_configurations, meets }

type Kind = statement | block | comment | empty

// A statement or a block prints the label.
fn text_of(language: Language, kind: Kind, label: Str) -> Text {
  match (language, kind) {
    (_, :empty) => ""
    (:c, :comment) => "// {label}"
    (_, :comment) => "# {label}"
    (:c, :statement) => label
    (:c, :block) => "#if 0\n#else\n{label}\n#endif"
    (:python, :statement) => "print('{label}')"
    (:python, :block) => "if False:\n  pass\nelse:\n  print('{label}')"
    (:shell, :statement) => "echo {label}"
    (:shell, :block) => "if true; then\n  echo {label}\nfi"
  }
}

// A test that begins with this would go wrong after an "and" if it weren't grouped.
table false_or(language: Language) -> Str {
  :c      => "0||"
  :python => "False or "
  :shell  => "false||"
}

fn with_operators_in_templates(language: Language) -> Syntax {
  syntax = language.syntax()
  Syntax {
    ..syntax,
    on: false_or(language) + syntax.on,
    off: false_or(language) + syntax.off,
    equals: false_or(language) + syntax.equals,
    differs: false_or(language) + syntax.differs,
  }
}

fn pair_for(language: Language, subject: Subject) -> Pair {
  syntax = language.syntax()
  (test, opposite, name, value) = match subject {
    :flag(flag) => (syntax.on, syntax.off, flag, "")
    :value(choice, chosen) => (syntax.equals, syntax.differs, choice, chosen)
  }

  Pair {
    subject,
    test: false_or(language) + test.replace("<name>", name).replace("<value>", value),
    opposite: false_or(language) + opposite.replace("<name>", name).replace("<value>", value),
  }
}

fn print_document(seed: Int, wanted: Language?, has_pairs: Bool, has_operators: Bool) {
  var rng = random.new(seed)
  options = samples.random_options(edit rng, 4)
  rule = samples.random_rule(edit rng, options)
  lines = samples.random_conditions(edit rng, options)
    .map(condition => (condition, Kind.all[rng.below(Kind.all.size)]))
  allowed = all_configurations(options).filter(configuration => meets(configuration, rule))
  if allowed.is_empty() { return }

  if wanted is some(language) {
    var document = Document.new(options, rule)
    for i, (condition, kind) in lines { document.add(condition, text_of(language, kind, "{i}")) }
    subjects = if has_pairs { samples.random_subjects(edit rng, options) } else { [] }
    pairs = subjects.map(subject => pair_for(language, subject))
    syntax = if has_operators { with_operators_in_templates(language) } else { language.syntax() }
    file = document.render(Syntax { ..syntax, pairs })
    for number, configuration in allowed {
      language.print_settings(options, configuration)
      Console.print(text_of(language, :statement, "seed_{seed}_configuration_{number}"))
      Console.print(file)
    }
  } else {
    for number, configuration in allowed {
      Console.print("seed_{seed}_configuration_{number}")
      for i, (condition, kind) in lines {
        if kind is :statement | :block and meets(configuration, condition) { Console.print("{i}") }
      }
    }
  }
}

fn main() {
  [name] = Env.args() else panic("give c, python, shell or expected")
  language = Language.from_name("{name}")
  for seed in 0..600 {
    print_document(seed, language, has_pairs: seed >= 300, has_operators: seed >= 450)
  }
}
