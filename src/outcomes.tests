// Takes a sample through the whole tool, for the tests of other modules.
import ./golang { Go, Sources }
import ./hints { HintError }
import ./model { RecordPair }
import ./plan
import ./report
import ./writer

// The report for T and then its code, which has passed type checking, with one space between words.
// For a hint error, it's the line and the message.
pub fn outcome(job: Sources, hinted: Str = "") -> Text {
  found = Go.describe(job)
  records = RecordPair { from: found.from_types["T"], to: found.to_types["T"] }
  planned = plan.plan(found, hints.parse(hinted), [records]) catch HintError(e) {
    return "{e.line}: {e.message}"
  }

  code = Go.format_and_check(job, "gen.go", writer.write(found, [], planned))
  (report.write(found, planned.converters) + code).words().list().join(" ")
}

// Just the report for T, as it's printed but for its last newline.
pub fn report_of(job: Sources, hinted: Str = "") -> Text {
  found = Go.describe(job)
  records = RecordPair { from: found.from_types["T"], to: found.to_types["T"] }
  report.write(found, plan.plan(found, hints.parse(hinted), [records]).converters).trim_end()
}
