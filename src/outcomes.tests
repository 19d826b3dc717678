// Takes a sample through the tool, as main does, for the tests of other modules. Each sample's
// families have a struct T, which is the one to convert. Most tests only need `outcome`.
import ./golang { Go, Sources }
import ./hints { HintError }
import ./model { Model, RecordPair }
import ./plan { Plan }
import ./report
import ./writer { Root }

// The report and then the code, with one space between words. For a hint error, it's the line and
// the message.
pub fn outcome(job: Sources, hinted: Str = "") -> Text {
  found = Go.describe(job)
  planned = plan_of(found, hinted) catch HintError(e) { return "{e.line}: {e.message}" }
  (report.write(found, planned.converters) + checked(job, found, planned)).words().list().join(" ")
}

// The rest each give one stage just as it is, and fail on a hint error.
pub fn plan_of(found: Model, hinted: Str = "") -> Plan {
  plan.plan(found, hints.parse(hinted), [records_named(found, "T")])
}

pub fn report_of(job: Sources, hinted: Str = "") -> Text {
  found = Go.describe(job)
  report.write(found, plan_of(found, hinted).converters)
}

pub fn code_of(job: Sources, hinted: Str = "") -> Text {
  found = Go.describe(job)
  checked(job, found, plan_of(found, hinted))
}

pub fn records_named(found: Model, name: Str) -> RecordPair {
  RecordPair { from: found.from_types[name], to: found.to_types[name] }
}

// Fails unless the code passes type checking.
fn checked(job: Sources, found: Model, planned: Plan) -> Text {
  root = Root { records: records_named(found, "T"), function_name: "ConvertT" }
  Go.format_and_check(job, "gen.go", writer.write(found, [root], planned))
}
