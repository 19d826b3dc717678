import ./golang { Go }
import ./routes
import ./samples

fn between(from: Str, to: Str, absence: Absence = :must_be_kept) -> Conversion {
  prelude =
    `import "time"; type Code string; type Date time.Time; type Item struct{}; type hidden int`
  found = Go.describe(samples.families("V {from}", "V {to}", prelude))
  find(
    found,
    routes.fields_of(found, found.from_types["T"])[0].type_id,
    routes.fields_of(found, found.to_types["T"])[0].type_id,
    Rules { absence },
  )
}

const both_ends = RangeCheck { low: true, high: true }

test between {
  "float32", "float64"   => :cast
  "[]string", "[]string" => :assign
  "string", "Code"       => :cast
  "time.Time", "Date"    => :cast
  "int32", "float64"     => :cast
  "int64", "int32"       => :checked(both_ends)
  "Item", "*Item"        => :allocate(:record)
  "Item", "[]Item"       => :single(:record)
  "*Item", "[]Item"      => :if_present(:single(:record))
  "[2]Code", "[]string"  => :each(:cast)
  "[]*int", "[]*int8"    => :each(:if_present(:allocate(:checked(both_ends))))
}

test "what could lose data is refused, with the reason" {
  expect between("float64", "float32") fails :loses_precision
  expect between("int64", "float64") fails :loses_precision
  expect between("[]float32", "[]int64") fails :loses_precision
  expect between("*string", "string") fails :loses_absence
  expect between("[]*Item", "[]Item") fails :loses_absence
  expect between("[]Item", "Item") fails :loses_items
  expect between("[3]int", "[2]int") fails :loses_items
  expect between("[2]int", "[3]int") fails :invents_items
  expect between("int", "string") fails :unrelated
  expect between("string", "[]byte") fails :unrelated
  expect between("string", "time.Time") fails :unrelated
  expect between("int", "hidden") fails :unnameable
}

test "the user can say what a nil means" {
  expect between("*string", "string", :is_zero) == :if_present(:assign)
  expect between("*string", "string", :is_error) == :required(:assign)
  expect between("*string", "*string", :is_error) == :required(:allocate(:assign))
  expect between("[]*int", "[]*int", :is_error) == :each(:required(:allocate(:assign)))
}

test "a slice fills an optional value if its item could" {
  expect between("[]Item", "*Item") == :only_item(:allocate(:record))
  expect between("[]int", "**int") == :only_item(:allocate(:allocate(:assign)))
  expect between("[]*int", "*int") == :only_item(:assign)
  expect between("[]*int", "*int", :is_error) == :only_item(:required(:allocate(:assign)))
  expect between("*[]int", "*int") == :if_present(:only_item(:allocate(:assign)))
  expect between("[][]int", "*int") == :only_item(:only_item(:allocate(:assign)))
  expect between("[2][]int", "[]*int") == :each(:only_item(:allocate(:assign)))
  expect between("[]float64", "*float32") fails :loses_precision
  expect between("[]int", "*string") fails :unrelated
  expect between("[]int", "*hidden") fails :unnameable
}

test "an array fills no single value, and a pointer to a list isn't one" {
  expect between(each("[1]int", "[][1]int"), "*int") fails :loses_items
  expect between("[]*int", "int", :is_zero) fails :loses_items
  expect between("[][]int", "*[]int") fails :loses_items
  expect between("[][2]int", "*[2]int") fails :loses_items
  expect between("[]int", "**[]int") == :allocate(:allocate(:assign))
}

test "a list isn't broken up to make a list of lists" {
  expect between("[]byte", "[][]byte") fails :splits_list
  expect between("[][2]*int", "[][]*[]int") fails :splits_list
  expect between("[][]int8", "[][]int") == :each(:each(:cast))
}
