// What a file means to any build, even one that gives a choice none of its values or several. Such
// a build has no number in the Space, so the claims about the checks are worded in these terms.

import ./formula { Formula }
import ./meaning { Setting, are_options, has_one_value, is_declared, meets }
import ./numbering { number_with }
import ./options { Condition, Option, Options, flag_on }
import ./space { Space, has_combination }
import ./steps { State, Step, active_lines, is_active, states_after }
import ./syntax { Syntax }

// `settings` may be any list at all.
pub spec data Build { declared: List<Option>, settings: List<Setting> }

// Whether it's a build of these options. It can give a choice several values at once only if the
// syntax says so, or if a value has a pair, whose test may read anything.
pub spec fn Build.can_be(self, declared: [Option], syntax: Syntax) -> Bool {
  @declared == declared
    and (syntax.can_have_several_values or every option in declared {
      if option is :choice(name, values)
          and any value in values { @settings.has(:choice(name, value)) } {
        has_one_value(@settings, option)
          or any pair in syntax.pairs { pair.subject is :value(choice, _) and choice == name }
      }
    })
}

pub spec fn Build.has_value(self, option: Int, value: Int) -> Bool {
  match @declared.get(option) {
    none => false
    some(:flag(name)) => value == if @settings.has(:flag(name, true)) { flag_on } else { 0 }
    some(:choice(name, values)) =>
      values.get(value) is some(text) and @settings.has(:choice(name, text))
  }
}

pub spec fn Build.holds(self, formula: Formula) -> Bool {
  match formula {
    :test(test) => @has_value(test.option, test.value) == test.is_equal
    :all_of(parts) => every part in parts { @holds(part) }
    :any_of(parts) => any part in parts { @holds(part) }
  }
}

// The step with its guard replaced by a constant, which is what the guard comes to in this build.
pub spec fn Build.decides(self, step: Step) -> Step {
  match step {
    :open(guard) => :open(constant(@holds(guard)))
    :else_if(guard) => :else_if(constant(@holds(guard)))
    :line(_) | :otherwise | :close => step
  }
}

spec fn constant(is_true: Bool) -> Formula {
  if is_true { :all_of([]) } else { :any_of([]) }
}

// The lines that the build gets. Once the guards are constants, any configuration gets the same.
pub spec fn Build.gets(self, space: Space, steps: [Step]) -> [Text] {
  active_lines(space, steps.map(step => @decides(step)), 0)
}

pub spec fn Build.states(self, space: Space, steps: [Step]) -> [State] {
  states_after(space, steps.map(step => @decides(step)), 0)
}

pub proof fn after_lines(build: Build, space: Space, before: [Step], lines: [Text]) {
  spec steps = before + lines.map(line => Step.line(line))
  claim build.states(space, steps) == build.states(space, before)
  claim build.gets(space, steps)
    == build.gets(space, before) + if is_active(build.states(space, before)) { lines } else { [] }

  if lines.size > 0 { after_lines(build, space, before, lines[..lines.size - 1]) }
}

pub proof fn after_directives(build: Build, space: Space, before: [Step], directives: [Step]) {
  require every step in directives { step is not :line(_) }
  claim build.gets(space, before + directives) == build.gets(space, before)

  if directives.size > 0 {
    after_directives(build, space, before, directives[..directives.size - 1])
  }
}

pub proof fn after_closes(build: Build, space: Space, before: [Step], closes: [Step]) {
  spec depth = build.states(space, before).size

  require closes.size <= depth and every step in closes { step is :close }

  claim build.states(space, before + closes).size == depth - closes.size

  if closes.size > 0 {
    after_closes(build, space, before, closes[..closes.size - 1])
  }
}

// Whether each option has just the value that it has in this configuration.
pub spec fn Build.is_numbered(self, space: Space, c: Int) -> Bool {
  0 <= c < space.size and every option: Size, value: Size {
    @has_value(option, value) == (space.value_in(c, option) == value)
  }
}

spec fn first_value(settings: [Setting], option: Option) -> Int {
  match option {
    :flag(name) => if settings.has(:flag(name, true)) { flag_on } else { 0 }
    :choice(name, values) => values.find_where(value => settings.has(:choice(name, value))) else 0
  }
}

pub spec fn Build.number(self, space: Space) -> Int {
  number_with(@declared.map(option => first_value(@settings, option)), space.value_counts())
}

// A build that gives each choice one value is a configuration.
pub proof fn has_its_number(build: Build, options: Options) {
  require build.declared == options.declared
  require every option in build.declared { has_one_value(build.settings, option) }
  claim build.is_numbered(options.space, build.number(options.space))

  values = build.declared.map(option => first_value(build.settings, option))
  prove every option in 0..values.size, value: Size {
    build.has_value(option, value) == (values[option] == value)
  }

  has_combination(options.space, values)
}

pub proof fn same_formulas_hold(build: Build, space: Space, c: Int, formula: Formula) {
  require build.is_numbered(space, c)
  claim build.holds(formula) == space.holds(formula, c)

  if formula is :all_of(parts) | :any_of(parts) {
    prove every part in parts { build.holds(part) == space.holds(part, c) } by {
      same_formulas_hold(build, space, c, part)
    }
  }
}

pub proof fn same_conditions_met(build: Build, options: Options, c: Int, condition: Condition) {
  require build.declared == options.declared and build.is_numbered(options.space, c)
  require is_declared(condition, options.declared)
  claim meets(build.settings, condition) == meets(options.configuration(c), condition)

  match condition {
    :always => {}
    :on(name) | :off(name) => {
      prove every at, option in options.declared {
        if option == :flag(name) {
          build.has_value(at, flag_on) == options.configuration(c).has(:flag(name, true))
        }
      }
    }
    :equals(name, text) | :differs(name, text) => {
      prove every at, option in options.declared {
        if option is :choice(label, values) and label == name and values.find(text) is some(value) {
          build.has_value(at, value) == options.configuration(c).has(:choice(name, text))
        }
      }
    }
    :all_of(parts) | :any_of(parts) | :none_of(parts) => {
      prove every part in parts {
        meets(build.settings, part) == meets(options.configuration(c), part)
      } by {
        same_conditions_met(build, options, c, part)
      }
    }
  }
}
