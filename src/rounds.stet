// Scores every plausible match between some target and source fields, and has them judged.
import ./contest { Match }
import ./conversions { Rules }
import ./evidence { Comparison, Evidence, is_clue }
import ./model { Function, Model }
import ./paths { FieldPath }

pub type Choice =
  | paired(FieldPath, Evidence)
  | too_close(List<FieldPath>)  // the sources that the user has to choose among
  | skipped

pub fn Choice.sources(self) -> List<FieldPath> {
  match self {
    :paired(source, _) => [source]
    :too_close(sources) => sources
    :skipped => []
  }
}

pub data Decision { target: FieldPath, choice: Choice }

pub data Fields { targets: List<FieldPath> = [], sources: List<FieldPath> = [] }
pub data Round { decisions: List<Decision>, spare: Fields }

data Weight { score: u8, evidence: Evidence }
data Candidate { entry: Match, evidence: Evidence }

// Lets all of these fields compete. Those that are neither paired nor tied are spare.
pub fn hold(model: Model, functions: [Function], fields: Fields, how: Comparison) -> Round {
  var candidates = find_candidates(model, functions, fields, how)
  candidates.sort_by(candidate => -Int(candidate.entry.score))
  verdicts = contest.judge(candidates.map(candidate => candidate.entry))

  var choices = Map<Size, Choice>(), held_sources = Set<Size>()
  for at, candidate in candidates {
    if verdicts[at] == :beaten { continue }
    source = fields.sources[candidate.entry.source]
    held_sources.add(candidate.entry.source)
    if verdicts[at] == :chosen {
      choices[candidate.entry.target] = :paired(copy source, candidate.evidence)
    } else if edit choices.get_or_insert(candidate.entry.target, :too_close([]))
        is :too_close(rivals) {
      rivals.push(copy source)
    }
  }

  var round = Round { decisions: [], spare: Fields {} }
  for at, target in fields.targets {
    if choices.get(at) is some(choice) {
      round.decisions.push(Decision { target, choice })
    } else {
      round.spare.targets.push(target)
    }
  }

  for at, source in fields.sources {
    if not held_sources.has(at) { round.spare.sources.push(source) }
  }

  round
}

// Returns none if there's no reason to pair the two fields.
fn weigh(
  model: Model,
  functions: [Function],
  how: Comparison,
  target: FieldPath,
  source: FieldPath,
) -> Weight? {
  claim if result is not none { evidence.share_a_clue(model, target, source) }

  found = try evidence.compare(model, how, target, source)

  // Types only choose between matches that are otherwise equal. So when the best match can't be
  // converted, it's refused, and a worse one doesn't take its place.
  score = found.rank * 2 + if converts(model, functions, source, target) { 1 } else { 0 }
  Weight { score, evidence: found }
}

spec fn weight_at(
  model: Model,
  functions: [Function],
  fields: Fields,
  how: Comparison,
  target: Int,
  source: Int,
) -> Weight? {
  weigh(model, functions, how, try fields.targets.get(target), try fields.sources.get(source))
}

spec fn is_real(
  model: Model,
  functions: [Function],
  fields: Fields,
  how: Comparison,
  candidate: Candidate,
) -> Bool {
  weight_at(model, functions, fields, how, candidate.entry.target, candidate.entry.source)
      is some(weight)
    and weight.score == candidate.entry.score
    and weight.evidence == candidate.evidence
}

spec fn lists(candidates: [Candidate], target: Int, source: Int) -> Bool {
  candidates.any(each => each.entry.target == target and each.entry.source == source)
}

fn find_candidates(
  model: Model,
  functions: [Function],
  fields: Fields,
  how: Comparison,
) -> List<Candidate> {
  claim every candidate in result { is_real(model, functions, fields, how, candidate) }

  // **The index hides no rival.** It finds all that comparing every two fields would.
  claim every target in 0..fields.targets.size {
    every source in 0..fields.sources.size {
      if weight_at(model, functions, fields, how, target, source) is not none {
        lists(result, target, source)
      }
    }
  }

  sources_by_clue = index_by_clue(model, fields.sources)
  var candidates = List<Candidate>()
  for target_at, target in fields.targets {
    invariant every candidate in candidates { is_real(model, functions, fields, how, candidate) }
    invariant every done in 0..target_at {
      every source in 0..fields.sources.size {
        if weight_at(model, functions, fields, how, done, source) is not none {
          lists(candidates, done, source)
        }
      }
    }

    likely = sharing_a_clue(model, sources_by_clue, target)
    prove every source in 0..fields.sources.size {
      if weight_at(model, functions, fields, how, target_at, source) is not none {
        likely.has(source)
      }
    }

    spec earlier = candidates
    for at, source_at in likely {
      invariant earlier.is_prefix_of(candidates)
      invariant every candidate in candidates { is_real(model, functions, fields, how, candidate) }
      invariant every source in likely[..at] {
        if weight_at(model, functions, fields, how, target_at, source) is not none {
          lists(candidates, target_at, source)
        }
      }

      weight = weigh(model, functions, how, target, fields.sources[source_at]) else continue
      entry = Match { target: target_at, source: source_at, score: weight.score }
      candidates.push(Candidate { entry, evidence: weight.evidence })
    }
  }

  candidates
}

// For each clue, the positions of the fields that have it.
type Index = Map<Text, List<Size>>

spec fn is_filed(index: Index, clue: Text, at: Int) -> Bool {
  index.get(clue) is some(sharing) and sharing.any(each => each == at)
}

fn index_by_clue(model: Model, sources: [FieldPath]) -> Index {
  claim every at, source in sources {
    every clue: Text {
      if is_clue(model, source, clue) { is_filed(result, clue, at) }
    }
  }

  var index = Map<Text, List<Size>>()
  for at, source in sources {
    invariant every done in 0..at {
      every clue: Text {
        if is_clue(model, sources[done], clue) { is_filed(index, clue, done) }
      }
    }

    clues = evidence.clues(model, source)
    for count, clue in clues {
      invariant every done in 0..at {
        every other: Text {
          if is_clue(model, sources[done], other) { is_filed(index, other, done) }
        }
      }

      invariant every other in clues[..count] { is_filed(index, other, at) }

      index.get_or_insert(clue, []).push(at)
    }
  }

  index
}

fn sharing_a_clue(model: Model, index: Index, target: FieldPath) -> List<Size> {
  claim every clue: Text {
    every at: Size {
      if is_clue(model, target, clue) and is_filed(index, clue, at) { result.has(at) }
    }
  }

  var likely = Set<Size>()
  clues = evidence.clues(model, target)
  for count, clue in clues {
    invariant every done in clues[..count] {
      every at: Size {
        if is_filed(index, done, at) { likely.has(at) }
      }
    }

    if index.get(clue) is some(sharing) { likely.extend(sharing) }
  }

  likely.keys().sorted()
}

// Being optional doesn't count against a source, since a hint can settle that.
fn converts(model: Model, functions: [Function], source: FieldPath, target: FieldPath) -> Bool {
  rules = Rules { absence: :is_zero, functions: copy functions }
  _ = conversions.find(model, source.type_id(), target.type_id(), rules) catch _ { return false }
  true
}
