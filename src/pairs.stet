// The tests that a user writes for one flag or value, in place of those from a syntax's templates.

import ./formula { Test }
import ./meaning { condition_of, is_declared }
import ./options { Option }

// A flag, or a choice and then one of its values.
pub type Subject = flag(Text) | value(Text, Text)

Subject is Shown {
  fn text(self) -> Text {
    match self {
      :flag(name) => "the flag {name}"
      :value(name, value) => "the value {value} of {name}"
    }
  }
}

// `test` says that the flag is on, or that the choice has the value, and `opposite` has to say that
// it isn't so. Both are in the file's own language, and have no slots.
pub data Pair {
  subject: Subject,
  test: Text,
  opposite: Text,

  // What the two read, which no line may set. With no list, that's every word in them.
  variables: List<Text>? = none,
}

pub fn all_subjects(options: [Option]) -> List<Subject> {
  claim every subject: Subject {
    result.has(subject) == is_declared(condition_of(subject), options)
  }

  var subjects = List<Subject>()
  for option in options {
    match option {
      :flag(name) => subjects.push(:flag(name))
      :choice(name, values) => subjects.append(values.map(value => Subject.value(name, value)))
    }
  }

  subjects
}

pub fn subject_of(test: Test, options: [Option]) -> Subject {
  match options[test.option] {
    :flag(name) => :flag(name)
    :choice(name, values) => :value(name, values[test.value])
  }
}
