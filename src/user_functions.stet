// Finds the functions that `use` and `via` name, and tells which types each one suits.
import ./conversions { Conversion, Rules }
import ./hints { Hint, HintError }
import ./model { Function, Model, TypeId }

// The function of each `use`, by the hint's line.
pub type Used = Map<Int, Function>

// Whether each function is the one that a `use` on its line names.
pub spec fn are_named(model: Model, hints: [Hint], used: Used) -> Bool {
  every line, function in used {
    model.functions.has(function) and any hint in hints {
      hint.line == line and hint.advice is :use_function(name) and function.name == name
    }
  }
}

pub fn find_used(model: Model, hints: [Hint]) -> Used {
  claim if succeeds { are_named(model, hints, result) }

  var used = Map<Int, Function>()
  for hint in hints {
    :use_function(name) = hint.advice else continue
    function = find(model, name, hint.line)
    for _, other in used {
      if other.from == function.from and other.to == function.to {
        fail HintError { line: hint.line, message: "{other.name} already converts the same types" }
      }
    }

    used[hint.line] = function
  }

  used
}

pub fn find(model: Model, name: Str, line: Int) -> Function {
  model.functions.first_where(function => function.name == name) else fail HintError {
    line,
    message: "package {model.output_name} has no func {name}(A) B or func {name}(A) (B, error)",
  }
}

// Whether a function can do the last part of a conversion that loses nothing.
pub spec fn can_serve(model: Model, function: Function, from: TypeId, to: TypeId) -> Bool {
  opaque
  any how: Conversion {
    any rules: Rules {
      conversions.ends_in(how, :call(function))
        and conversions.loses_nothing(model, from, to, rules, how)
    }
  }
}

// A function may be for the fields' own types, or for what they point to or list.
pub fn suits(model: Model, function: Function, from: TypeId, to: TypeId) -> Bool {
  claim if result { can_serve(model, function, from, to) }

  step = conversions.step_for_values(model, from, to, Rules { functions: [function] }) catch _ {
    return false
  }

  step == :call(function)
}

// The same, for a source that's required. Its pointers are always followed, so a `func(int) *int`
// suits two fields of type `*int`, which would otherwise be assigned.
pub fn suits_required(model: Model, function: Function, from: TypeId, to: TypeId) -> Bool {
  claim if result { can_serve(model, function, from, to) }

  rules = Rules { absence: :is_error, functions: [function] }
  (conversions.find(model, from, to, rules).innermost() == :call(function)) catch _ { false }
}

pub fn check_fit(model: Model, function: Function, from: TypeId, to: TypeId, line: Int) {
  if not suits(model, function, from, to) {
    fail HintError {
      line,
      message: "{function.name} doesn't convert {model.label(from)} to {model.label(to)}",
    }
  }
}
