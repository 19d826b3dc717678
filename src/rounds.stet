// Scores every plausible match between some target and source fields, and has them judged.
import ./contest { Match }
import ./conversions { Rules }
import ./evidence { Evidence }
import ./model { Function, Model }
import ./paths { FieldPath }

pub type Choice =
  | paired(FieldPath, Evidence)
  | too_close(List<FieldPath>)  // the sources that the user has to choose among
  | skipped

pub fn Choice.sources(self) -> List<FieldPath> {
  match self {
    :paired(source, _) => [source]
    :too_close(sources) => sources
    :skipped => []
  }
}

pub data Decision { target: FieldPath, choice: Choice }

pub data Fields { targets: List<FieldPath> = [], sources: List<FieldPath> = [] }
pub data Round { decisions: List<Decision>, spare: Fields }

data Candidate { entry: Match, evidence: Evidence }

// Lets all of these fields compete. Those that are neither paired nor tied are spare.
pub fn hold(
  model: Model,
  functions: [Function],
  fields: Fields,
  compare: fn(FieldPath, FieldPath) -> Evidence?,
) -> Round {
  var candidates = find_candidates(model, functions, fields, compare)
  candidates.sort_by(candidate => -Int(candidate.entry.score))
  verdicts = contest.judge(candidates.map(candidate => candidate.entry))

  var choices = Map<Size, Choice>(), held_sources = Set<Size>()
  for at, candidate in candidates {
    if verdicts[at] == :beaten { continue }
    source = fields.sources[candidate.entry.source]
    held_sources.add(candidate.entry.source)
    if verdicts[at] == :chosen {
      choices[candidate.entry.target] = :paired(copy source, candidate.evidence)
    } else if edit choices.get_or_insert(candidate.entry.target, :too_close([]))
        is :too_close(rivals) {
      rivals.push(copy source)
    }
  }

  var round = Round { decisions: [], spare: Fields {} }
  for at, target in fields.targets {
    if choices.get(at) is some(choice) {
      round.decisions.push(Decision { target, choice })
    } else {
      round.spare.targets.push(target)
    }
  }

  for at, source in fields.sources {
    if not held_sources.has(at) { round.spare.sources.push(source) }
  }

  round
}

fn find_candidates(
  model: Model,
  functions: [Function],
  fields: Fields,
  compare: fn(FieldPath, FieldPath) -> Evidence?,
) -> List<Candidate> {
  var sources_by_clue = Map<Text, List<Size>>()
  for at, source in fields.sources {
    for clue in evidence.clues(model, source) { sources_by_clue.get_or_insert(clue, []).push(at) }
  }

  // Being optional doesn't count against a source, since a hint can settle that.
  rules = Rules { absence: :is_zero, functions: copy functions }
  var candidates = List<Candidate>()
  for target_at, target in fields.targets {
    var likely = Set<Size>()
    for clue in evidence.clues(model, target) {
      if sources_by_clue.get(clue) is some(sharing) { likely.extend(sharing) }
    }

    for source_at in likely.keys().sorted() {
      source = fields.sources[source_at]
      found = compare(target, source) else continue

      // Types only choose between matches that are otherwise equal. So when the best match can't be
      // converted, it's refused, and a worse one doesn't take its place.
      score = found.rank * 2 + if converts(model, rules, source, target) { 1 } else { 0 }
      entry = Match { target: target_at, source: source_at, score }
      candidates.push(Candidate { entry, evidence: found })
    }
  }

  candidates
}

fn converts(model: Model, rules: Rules, source: FieldPath, target: FieldPath) -> Bool {
  _ = conversions.find(model, source.type_id(), target.type_id(), rules) catch _ { return false }
  true
}
