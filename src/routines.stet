// Names the functions of the Go file, and finds those that could follow a cycle in the data.
//
// Functions that can call one another without end are a ring. They're written as methods of a
// guard, which knows what they're in the middle of. Other code calls a plain function that makes a
// guard.
import graph
import unicode
import ./conversions { Conversion }
import ./model { Model, RecordPair, TypeId }
import ./plan { Plan }
import ./screens { Screens }
import ./zeros

// What a function is for: converting a struct, checking one that's passed on whole, or giving the
// hints' values to one that's zeroed.
pub type Task = fill(RecordPair) | check(TypeId) | zero(RecordPair)

pub data Routine {
  name: Text,
  ring: Size? = none,
  is_entrance: Bool = false,  // whether it's called from outside its ring
}

pub data Routines { by_task: Map<Task, Routine> = Map(), guard: Text = "" }

// `exported` has the name of the function that's written for each of `roots`.
pub fn arrange(model: Model, planned: Plan, roots: [RecordPair], exported: [Text]) -> Routines {
  var taken = Set.of(model.output_declarations), by_task = Map<Task, Routine>()
  taken.extend(exported)
  var calls = List<(Task, Task)>()
  for task, callees in callees_by_task(model, planned) {
    wanted = match task {
      :fill(records) => "fill{capitalized(model.types[records.to].name)}"
      :zero(records) => "zero{capitalized(model.types[records.to].name)}"
      :check(record) => "check{capitalized(model.types[record].name)}"
    }

    by_task[task] = Routine { name: take_name(edit taken, wanted) }
    calls.append(callees.map(callee => (task, callee)))
  }

  callers_of_themselves = Set.of(calls.filter(call => call.0 == call.1).map(call => call.0))
  for ring, members in graph.strongly_connected_components(by_task.keys(), calls) {
    if members.size == 1 and not callers_of_themselves.has(members[0]) { continue }
    for member in members { by_task[member].ring = ring }
  }

  for root in roots { by_task[:fill(root)].is_entrance = true }
  for (caller, callee) in calls {
    if by_task[caller].ring != by_task[callee].ring { by_task[callee].is_entrance = true }
  }

  Routines { by_task, guard: take_name(edit taken, "cycleGuard") }
}

fn callees_by_task(model: Model, planned: Plan) -> Map<Task, List<Task>> {
  var found = Map<Task, List<Task>>()
  for converter in planned.converters {
    edit callees = found.get_or_insert(:fill(converter.records), [])
    for entry in converter.entries {
      if plan.records_needed(model, entry) is some(nested) { callees.push(:fill(nested)) }
      if plan.type_passed_on(entry) is some(id)
          and planned.screens.record_in(model, id) is some(record) {
        callees.append(checkers(model, planned.screens, [record]))
      }
    }
  }

  for record, _ in planned.screens.checks {
    if model.types[record].is_nameable {
      found[:check(record)] =
        checkers(model, planned.screens, planned.screens.inner_records(model, record))
    }
  }

  // These follow no pointer, so their calls can't be part of a ring.
  for records in planned.zeroed { found[:zero(records)] = [] }
  found
}

// The functions that are called to check these structs. One that can't be named has none of its
// own.
fn checkers(model: Model, screened: Screens, records: [TypeId]) -> List<Task> {
  records.flat_map(record => if model.types[record].is_nameable {
    [Task.check(record)]
  } else {
    checkers(model, screened, screened.inner_records(model, record))
  })
}

// The package may hold other generated files, so a name that's in use gets a number.
fn take_name(edit taken: Set<Text>, wanted: Str) -> Text {
  var name: Text = wanted, number = 1
  while taken.has(name) {
    number += 1
    name = "{wanted}{number}"
  }

  taken.add(name)
  name
}

fn capitalized(name: Str) -> Text {
  var chars = name.char_list()
  if edit chars.get(0) is some(first) { first = unicode.upper_char(first) }
  chars.map(char => "{char}").join("")
}

// How a function in the ring `from`, if any, calls another.
pub fn Routines.callee(self, from: Size?, task: Task) -> Text {
  routine = @by_task[task]
  if from is not none and routine.ring == from { "{@guard}.{routine.name}" } else { routine.name }
}

// The function for a target that isn't converted from its source, if it has values to be given.
pub fn Routines.zeroer(self, model: Model, how: Conversion, from: TypeId, to: TypeId) -> Text? {
  if not zeros.is_in_place(model, to) or how.innermost() is not :record { return none }
  records = RecordPair { from: try model.record_in(from), to: try model.record_in(to) }
  @by_task.get(:zero(records))?.name
}

// The lines that begin a function whose parameters include src. A method's receiver is named after
// its type, so that it hides no function or package that the body needs.
pub fn Routines.opening(self, routine: Routine, parameters: Str, arguments: Str) -> Text {
  signature = "{routine.name}({parameters}) (err error) \{"
  if routine.ring is none { return "\nfunc {signature}" }

  entrance = """

    func {signature}
    guard := {@guard}\{open: map[[2]interface\{}]bool\{}}
    return guard.finish(guard.{routine.name}({arguments}))
    }

    """
  method = """

    func ({@guard} *{@guard}) {signature}
    if err = {@guard}.enter("{routine.name}", src); err != nil \{
    return err
    }
    defer {@guard}.leave("{routine.name}", src, &err)
    """
  if routine.is_entrance { entrance + method } else { method }
}

// The guard's type, if any function needs it.
pub fn Routines.guard_declaration(self, model: Model) -> Text? {
  if @by_task.all((_, routine) => routine.ring is none) { return none }

  // It's a common name for a package's own function.
  forget = if model.output_declarations.has("delete") {
    `g.open[[2]interface{}{function, src}] = false`
  } else {
    `delete(g.open, [2]interface{}{function, src})`
  }

  """

    // A {@guard} stops a conversion that comes back to a value that it's still in.
    type {@guard} struct \{
    open map[[2]interface\{}]bool // each function that's running, with its src
    pieces []string // the text of an error, from its end
    hasCycle bool
    }

    func (g *{@guard}) enter(function, src interface\{}) error \{
    if g.open[[2]interface\{}\{function, src}] \{
    g.hasCycle = true
    return fmt.Errorf("")
    }
    g.open[[2]interface\{}\{function, src}] = true
    return nil
    }

    // leave sets an error's text aside, or every link of a long chain would copy all of it.
    func (g *{@guard}) leave(function, src interface\{}, err *error) \{
    {forget}
    if *err != nil \{
    g.pieces = append(g.pieces, (*err).Error())
    *err = fmt.Errorf("%.0w", *err)
    }
    }

    // finish gives an error its text back.
    func (g *{@guard}) finish(err error) error \{
    if err == nil \{
    return nil
    }
    var text []byte
    for i := range g.pieces \{
    text = append(text, g.pieces[len(g.pieces)-1-i]...)
    }
    if g.hasCycle \{
    return fmt.Errorf("%s: closes a cycle", text[:len(text)-len(".")])
    }
    return fmt.Errorf("%s%.0w", text, err)
    }
    """
}
