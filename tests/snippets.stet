// For test/languages.sh. Prints a program in the language that its first argument names, from
// random documents whose statements take several lines or have misleading text, and whose options
// may have odd names. With "guarded", it has each rendered file, once for every allowed
// configuration. With "plain", it has just the lines that are tagged for that configuration. The
// two have to print the same.

import random { Rng }
import variants { Clash, Condition, Document, Option, Syntax, SyntaxError }
import ./languages { Language }
import ./samples { all_configurations, meets }

// A snippet is valid with or without its lines that begin with "?". Each "@" becomes a label, "AT"
// becomes an at sign, and "WORD" becomes one of the `delimiters`.
const c_snippets: List<List<Text>> = [
  ["/* @", "?it's */ a@ /* more", "*/ b@"],
  [`QUOTE(R"(@`, `?/* "`, `)")`],
  [`"a@ \`, `?b \`, `c"`],
  [`a@\`, `?b\`, "c"],
  [`"/*" '"' "\"/*" a@ // /* it's`, "?b@"],
  [`'\'' "\\" /*/ @`, "?a", "*/ b@"],
  [`PRIxPTR"(@" x`, "?b@"],
  ["#if 0", "a@", "?/* @ */ # /* */ else", "b@", "#endif"],
  ["#if 0", "a@", "?/* @\n*/ #el\\\nse", "b@", "#endif"],
  ["%:if 0", "a@", "?%:elif 1", "b@", "%:endif"],
  ["/**/ #if 1", "?a@", "#endif"],
  ["/* @", "?#endif", "#if */ a@"],
  [`QUOTE(R"(@`, "?#else", `)")`],
  [`QUOTE(R"WORD(@`, `?)" /* WORD"`, "?#else", `)WORD")`],
  [`QUOTE(LR"(@`, "?a", `)" u8R"+WORD(`, "?b", `)+WORD" uR""(`, "?c", `)"" UR"(`, "?d", `)")`],
]

const python_snippets: List<List<Text>> = [
  ["print(repr('''@", `?  \''' """ #`, "'''))"],
  [`print(repr(r"""@`, "?else:", "", `?'''`, `""" + '"""'))`],
  [`print('a@ \`, `?b \`, "c')"],
  [`print(@); \`, `?print('a'); \`, "print('b')"],
  [`print('#', "\\", @) # ''' \`, "print('a')", "?print('b')"],
  ["print([@, ']',  # )]", "?'a',", "", "?(1,\n2),", "])", "?print('(')"],
  [`x = {`, "?@: [1],", "}; print(x, len(", "?'a' +", "'b'))"],
  ["?AT(lambda f: print(@))", "", "?# a", "def f(): pass", "?print('ATa')"],
  ["AT(lambda f:", "  print(@))", "?AT(lambda f: print('a'))", "class C: pass"],
  ["if 0: pass", "?elif @: print('a')", "?else: print('b')"],
  ["for x in [@]: print(x)", "?else: print('a')", "while 0: pass", "?else: print('b')"],
  ["try:\n  1/0", "?except(OSError): pass", "?# a", "except: print(@)", "?else: print('a')"],
  ["try: 1/0", "except* ArithmeticError: print(@)", "?except\\\n* OSError: pass", "?excepted = 1"],
  ["try: print(@)", "except OSError: pass", "", "?finally :\n  print('a')"],
  ["match @:", "?  case 1: print('a')", "  case _: print('b')"],
]

const shell_snippets: List<List<Text>> = [
  ["echo '@", `?" #`, `\'`],
  [`echo "@`, `?\" '`, `"`],
  ["cat <<EOF", "?it's @", "EOF"],
  [`echo a@\`, `?b\`, "c"],
  [`echo 'it'\''s' \" "#" @ # it's`, "?echo a"],
  ["cat <<WORD", "?no WORD yet @", "? WORD", "?\tWORD", "WORD", "?echo a"],
  ["cat << 'WORD'|cat # it's", `?$# "@`, "WORD", "?echo a"],
  [`cat <<-"WORD"`, "?\t@", "? WORD", "\tWORD", "?echo a"],
  [`[ $# -eq 0 ] && cat <<\WORD; cat <<'A WORD'`, "?A WORD", "WORD", "?WORD", "@", "A WORD"],
  [`echo a#b ${#} ${0%%*} ${1:- #}; cat <<WORD \`, "| cat", "?@", "WORD"],
  ["echo $((1<<2)) $(( ((@)) << 1 )) '<<WORD' # <<WORD", "?echo a"],
  ["false &&", "?echo a@", "echo b", "echo c"],
  ["true || # why", "", "?# a", "?echo a@", "echo b"],
  ["echo a@ |", "?tr a b |", "tr b c"],
  ["cat <<WORD |", "a@", "WORD", "?tr a b |", "cat"],
  [`echo @ '&&' \| # &&`, "?echo a"],
  ["if true; then", "echo a@", "?echo b\nelse\necho c", "fi"],
  ["if false; then echo wifi # fi", "?echo b\n elif true; then echo c@", "fi;"],
  ["if false; then :", "?if true; then echo a; fi # a\nelse echo b@", "fi", "?fi=1"],
  ["if true; then echo a@", "?echo b\nfi\nif false; then :", "echo c", "fi"],
  ["(exit 3)", "?# a", "?(exit 4)", `echo "@ $?"`],
  ["(exit 3)", "?cat <<WORD; echo '$?'\n@; '$?'\nWORD"],
  ["if true; then", "(exit 3)", "?echo a", "else", "echo b", "fi", `echo @ ${?}`],
]

const delimiters: List<Text> = ["EOF", "END", "sql", "x", "_1", "a-b.c", "fi"]

fn snippets_of(language: Language) -> [List<Text>] {
  match language {
    :c => c_snippets
    :python => python_snippets
    :shell => shell_snippets
  }
}

// With `splits`, a snippet's optional lines may be for fewer configurations than the rest of it.
fn random_lines(
  edit rng: Rng,
  options: [Option],
  language: Language,
  splits: Bool,
) -> List<(Condition, Text)> {
  snippets = snippets_of(language)
  conditions = samples.random_conditions(edit rng, options)
  var lines = List<(Condition, Text)>()
  for label, condition in conditions {
    word = delimiters[rng.below(delimiters.size)]
    for line in snippets[rng.below(snippets.size)] {
      var parts: List<Condition> = [condition]
      if splits and line.starts_with("?") and rng.below(3) == 0 {
        parts.push(conditions[rng.below(conditions.size)])
      }

      text = line.trim_prefix("?").replace("@", "{label}").replace("AT", "@").replace("WORD", word)
      lines.push((:all_of(parts), text))
    }
  }

  lines
}

// Each "~" becomes some white space, or none.
fn assignments_of(language: Language) -> List<Text> {
  match language {
    :c => ["~#~define ~NAME", "~#~undef ~NAME // a", "%:/**/undef\\\n ~NAME"]
    :python => ["NAME~=~True", "NAME~=~''", "if True:\n ~NAME~= None", "NAME \\\n~= 'MAC'"]
    :shell => ["~NAME=MAC", "~export ~NAME=", "~unset ~NAME", "true &&\n~NAME=1"]
  }
}

// Sets or unsets the variable that holds the option. With a suffix, that's some other variable.
fn random_assignment(edit rng: Rng, option: Option, suffix: Str, language: Language) -> Text {
  variable = match option {
    :choice(name, values) if language is :c => "{name}_{values[rng.below(values.size)]}"
    :choice(name, _) | :flag(name) => name
  }

  forms = assignments_of(language)
  space = ["", " ", "\t "][rng.below(3)]
  forms[rng.below(forms.size)].replace("~", space).replace("NAME", "{variable}{suffix}")
}

// White space that Python takes for no indent at all.
fn random_page_break(edit rng: Rng) -> Text {
  List.filled_by(rng.below(3), _ => [" ", "\t", "\u{c}"][rng.below(3)]).join("") + "\u{c}"
}

// Each of these means something else in some language.
const odd_names: List<Text> = [
  "True", "False", "None", "__debug__", "not", "and", "if", "lambda", "defined", "Größe", "x-y",
  "3D",
]

fn print_document(seed: Int, language: Language, is_guarded: Bool) {
  var rng = random.new(seed)
  var options = samples.random_options(edit rng, 3)
  has_odd_name = rng.below(4) == 0
  if has_odd_name { options.push(:flag(odd_names[rng.below(odd_names.size)])) }
  splits = rng.below(2) == 0
  var lines = random_lines(edit rng, options, language, splits)
  sets_option = rng.below(5) == 0 and not options.is_empty()
  if rng.choice(options) is some(option) {
    text = random_assignment(edit rng, option, if sets_option { "" } else { "_X" }, language)
    lines.insert(0, (samples.random_rule(edit rng, options), text))
  }

  has_page_break = language is not :shell and rng.below(5) == 0
  if has_page_break {
    text = "print('a')\n{random_page_break(edit rng)}print('b')"
    lines.push((samples.random_rule(edit rng, options), text))
  }

  var document = Document.new(options)
  for (condition, text) in lines { document.add(condition, text) }
  file = document.render(Syntax { ..language.syntax(), indent: "  " }) catch failure {
    is_expected = match failure {
      Clash(_) => splits or sets_option or (has_page_break and language is :python)
      SyntaxError(_) => has_odd_name
    }

    if not is_expected { panic("a plain document was refused: {failure}") }
    return
  }

  for configuration in all_configurations(options) {
    if is_guarded {
      language.print_settings(options, configuration)
      Console.print(file)
    } else {
      for (condition, text) in lines {
        if meets(configuration, condition) { Console.print(text) }
      }
    }
  }
}

fn main() {
  [name, form] = Env.args() else panic("give a language, and guarded or plain")
  language = Language.from_name("{name}") else panic("give c, python or shell")
  if language is :c { Console.print("#define QUOTE(text) #text") }
  for seed in 0..500 {
    print_document(seed, language, is_guarded: "{form}" == "guarded")
  }
}
