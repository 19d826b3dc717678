// Reads the user's hints, one to a line. README.md lists them.
import ./conversions { Absence }

// A struct's name and the way from it to a field, as in NFe.Ide.DhEmi.
pub data FieldName { record: Text, path: List<Text> }

pub data Pair { target: FieldName, source: FieldName, via: Text? = none }

pub type Advice =
  | pair(Pair)
  | skip(FieldName)             // leave this target unfilled
  | drop(FieldName)             // don't look for a match for this source
  | absent(FieldName, Absence)  // what a nil in this source means
  | use_function(Text)          // wherever its types fit

pub data Hint { line: Int, advice: Advice }
pub data HintError { line: Int, message: Text }

pub fn parse(text: Str) -> List<Hint> {
  claim if succeeds { result.all_distinct(hint => hint.line) }

  var hints = List<Hint>()
  for at, whole_line in text.trim_prefix("\u{feff}").lines() {
    invariant every hint in hints { hint.line <= at }

    line = at + 1
    spaced = whole_line.cut('#').0.replace("=", " = ")
    words = spaced.words().list()
    if not words.is_empty() { hints.push(Hint { line, advice: parse_advice(words, line) }) }
  }

  hints
}

fn parse_advice(words: [Str], line: Int) -> Advice {
  match words {
    ["pair", target, "=", source] =>
      :pair(Pair { target: parse_name(target, line), source: parse_name(source, line) })
    ["pair", target, "=", source, "via", function] => :pair(Pair {
      target: parse_name(target, line),
      source: parse_name(source, line),
      via: function,
    })
    ["use", function] => :use_function(function)
    ["skip", target] => :skip(parse_name(target, line))
    ["drop", source] => :drop(parse_name(source, line))
    ["require", source] => :absent(parse_name(source, line), :is_error)
    ["zero", source] => :absent(parse_name(source, line), :is_zero)
    else => fail HintError { line, message: "expected {form_of(words[0])}" }
  }
}

table form_of(first_word: Str) -> Str {
  "pair"    => "pair NewType.Field = OldType.Field, and perhaps via function"
  "skip"    => "skip NewType.Field"
  "drop"    => "drop OldType.Field"
  "require" => "require OldType.Field"
  "zero"    => "zero OldType.Field"
  "use"     => "use function"
  else      => "pair, skip, drop, require, zero or use"
}

fn parse_name(word: Str, line: Int) -> FieldName {
  parts: List<Text> = word.split('.').map(part => "{part}")
  if parts.size < 2 or parts.has("") {
    fail HintError { line, message: "expected Type.Field, but found {word}" }
  }

  FieldName { record: parts[0], path: copy parts[1..] }
}
