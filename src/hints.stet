// Reads the user's hints, one to a line. README.md lists them.
import ./conversions { Absence }
import ./values { Literal, ValueError }

// A struct's name and the way from it to a field, as in NFe.Ide.DhEmi.
pub data FieldName { record: Text, path: List<Text> }

pub fn FieldName.dotted(self) -> Text { "{@record}.{@path.join(".")}" }

pub data Pair { target: FieldName, source: FieldName, via: Text? = none }

pub data Replacement { from: Literal, to: Literal }
pub data Recode { target: FieldName, replacements: List<Replacement>, keeps_unlisted: Bool }

pub type Advice =
  | pair(Pair)
  | skip(FieldName)               // leave this target unfilled
  | drop(FieldName)               // don't look for a match for this source
  | absent(FieldName, Absence)    // what a nil in this source means
  | use_function(Text)            // wherever its types fit
  | set(FieldName, Literal)       // fill this target with a value, and look for no match for it
  | fallback(FieldName, Literal)  // a `default`, for when this target's source is missing
  | recode(Recode)

pub data Hint { line: Int, advice: Advice }
pub data HintError { line: Int, message: Text }

pub fn parse(text: Str) -> List<Hint> {
  claim if succeeds { result.all_distinct(hint => hint.line) }

  var hints = List<Hint>()
  for at, whole_line in text.trim_prefix("\u{feff}").lines() {
    invariant every hint in hints { hint.line <= at }

    line = at + 1
    words = split_words(whole_line)
    if not words.is_empty() { hints.push(Hint { line, advice: parse_advice(words, line) }) }
  }

  check_no_clash(hints)
  hints
}

const blank = ascii_set(" \t\r\u{c}")
const signs: List<Text> = ["=", ",", "->"]

// A string is one word, and so is each of the `signs`.
fn split_words(line: Str) -> List<Str> {
  var words = List<Str>(), start = 0
  loop {
    start = line.skip(start, blank)
    if line.get(start) is none | some('#') { return words }
    end = start + word_size(line[start..])
    words.push(line[start..end])
    start = end
  }
}

fn word_size(rest: [u8]) -> Size {
  if signs.first_where(sign => rest.starts_with(sign)) is some(sign) { return sign.size }
  var size = 1
  if rest.starts_with("\"") {
    while size < rest.size and rest[size] != '"' {
      size += if rest[size] == '\\' { 2 } else { 1 }
    }

    return min(size + 1, rest.size)  // One that isn't closed takes the rest of the line.
  }

  while size < rest.size and not ends_word(rest[size..]) { size += 1 }
  size
}

fn ends_word(rest: [u8]) -> Bool {
  blank.has(rest[0]) or rest[0] == '#' or signs.any(sign => rest.starts_with(sign))
}

// Hints that rule each other out are a mistake, even where a more specific one overrules both.
fn check_no_clash(hints: [Hint]) {
  var by_target = Map<FieldName, List<Hint>>()
  for hint in hints {
    target = hint.advice.target() else continue
    edit earlier = by_target.get_or_insert(target, [])
    if earlier.first_where(other => clashes(other.advice, hint.advice)) is some(other) {
      fail HintError {
        line: hint.line,
        message: "line {other.line} also decides {target.path.join(".")}",
      }
    }

    earlier.push(hint)
  }
}

fn clashes(a: Advice, b: Advice) -> Bool {
  match (a, b) {
    (:set(_, _), _) | (_, :set(_, _)) => true
    (:fallback(_, _), :fallback(_, _)) | (:recode(_), :recode(_)) => true
    (:recode(_), :pair(pair)) | (:pair(pair), :recode(_)) => pair.via is not none
    else => false
  }
}

// The field of the new family that a hint names.
pub fn Advice.target(self) -> FieldName? {
  match self {
    :pair(Pair { target: name, .. }) | :skip(name) | :set(name, _) | :fallback(name, _) => name
    :recode(recode) => recode.target
    :drop(_) | :absent(_, _) | :use_function(_) => none
  }
}

fn parse_advice(words: [Str], line: Int) -> Advice {
  match words {
    ["pair", target, "=", source] =>
      :pair(Pair { target: parse_name(target, line), source: parse_name(source, line) })
    ["pair", target, "=", source, "via", function] => :pair(Pair {
      target: parse_name(target, line),
      source: parse_name(source, line),
      via: function,
    })
    ["use", function] => :use_function(function)
    ["skip", target] => :skip(parse_name(target, line))
    ["drop", source] => :drop(parse_name(source, line))
    ["require", source] => :absent(parse_name(source, line), :is_error)
    ["zero", source] => :absent(parse_name(source, line), :is_zero)
    ["set", target, "=", value] => :set(parse_name(target, line), parse_value(value, line))
    ["default", target, "=", value] => :fallback(parse_name(target, line), parse_value(value, line))
    ["recode", target, "=", ..] => :recode(parse_recode(parse_name(target, line), words[3..], line))
    else => fail HintError { line, message: "expected {form_of(words[0])}" }
  }
}

table form_of(first_word: Str) -> Str {
  "pair"    => "pair NewType.Field = OldType.Field, and perhaps via function"
  "skip"    => "skip NewType.Field"
  "drop"    => "drop OldType.Field"
  "require" => "require OldType.Field"
  "zero"    => "zero OldType.Field"
  "use"     => "use function"
  "set"     => "set NewType.Field = value"
  "default" => "default NewType.Field = value"
  "recode"  => "recode NewType.Field = old -> new, old -> new, and perhaps else keep"
  else      => "pair, skip, drop, require, zero, use, set, default or recode"
}

fn parse_name(word: Str, line: Int) -> FieldName {
  parts: List<Text> = word.split('.').map(part => "{part}")
  if parts.size < 2 or parts.has("") {
    fail HintError { line, message: "expected Type.Field, but found {word}" }
  }

  FieldName { record: parts[0], path: copy parts[1..] }
}

fn parse_recode(target: FieldName, words: [Str], line: Int) -> Recode {
  keeps_unlisted = words.last_items(2) is ["else", "keep"]
  listed = if keeps_unlisted { words[..words.size - 2] } else { words }
  replacements = listed.split_where(word => word == ",").map(row => {
    [from, "->", to] = row else fail HintError { line, message: "expected {form_of("recode")}" }
    Replacement { from: parse_value(from, line), to: parse_value(to, line) }
  })

  Recode { target, replacements, keeps_unlisted }
}

fn parse_value(word: Str, line: Int) -> Literal {
  values.parse(word) catch ValueError(e) { fail HintError { line, message: e.message } }
}
