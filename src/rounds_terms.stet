// What it means for a round to break no tie, as claims say it.
part of rounds

// All that a round depends on. Claims know its fields by their positions.
pub data Lineup { model: Model, functions: List<Function>, fields: Fields, how: Comparison }

spec fn Lineup.weight(self, target: Int, source: Int) -> Weight? {
  weigh(@model, @functions, @how, try @fields.targets.get(target), try @fields.sources.get(source))
}

// Two fields with no reason to be paired score -1.
spec fn Lineup.score(self, target: Int, source: Int) -> Int {
  opaque
  if @weight(target, source) is some(weight) { weight.score } else { -1 }
}

spec fn pairs(decisions: [Decision], target: FieldPath, source: FieldPath) -> Bool {
  decisions.any(
    each => each.target == target and each.choice is :paired(only, _) and only == source
  )
}

// Whether two fields are paired, or the user is asked about them.
spec fn Lineup.stands(self, decisions: [Decision], target: Size, source: Size) -> Bool {
  opaque
  target < @fields.targets.size and source < @fields.sources.size and decisions.any(each => {
    each.target == @fields.targets[target] and offers(each.choice, @fields.sources[source])
  })
}

spec fn Lineup.has_better_target(self, decisions: [Decision], target: Size, source: Size) -> Bool {
  opaque
  any other: Size {
    @score(other, source) > @score(target, source) and @stands(decisions, other, source)
  }
}

spec fn Lineup.has_better_source(self, decisions: [Decision], target: Size, source: Size) -> Bool {
  opaque
  any other: Size {
    @score(target, other) > @score(target, source) and @stands(decisions, target, other)
  }
}

// Whether every field that suits one of these two as well as they suit each other has gone to a
// better match of its own.
spec fn Lineup.has_no_equal(self, decisions: [Decision], target: Size, source: Size) -> Bool {
  (every rival in 0..@fields.sources.size {
    rival == source
      or @score(target, rival) < @score(target, source)
      or @has_better_target(decisions, target, rival)
  })
    and every rival in 0..@fields.targets.size {
      rival == target
        or @score(rival, source) < @score(target, source)
        or @has_better_source(decisions, rival, source)
    }
}

pub spec fn Lineup.breaks_no_tie(self, decisions: [Decision]) -> Bool {
  opaque
  every decision in decisions {
    if decision.choice is :paired(paired, _) {
      any target in 0..@fields.targets.size {
        any source in 0..@fields.sources.size {
          decision.target == @fields.targets[target]
            and paired == @fields.sources[source]
            and @score(target, source) >= 0
            and @has_no_equal(decisions, target, source)
        }
      }
    }
  }
}

// Whether two fields suit each other better than either suits any other.
spec fn Lineup.is_clear(self, target: Size, source: Size) -> Bool {
  @score(target, source) >= 0
    and (every rival: Size {
      rival == source or @score(target, rival) < @score(target, source)
    })
    and every rival: Size {
      rival == target or @score(rival, source) < @score(target, source)
    }
}

// Whether the candidates are the matches that comparing every two fields would give, each once.
spec fn Lineup.gives(self, candidates: [Candidate]) -> Bool {
  (every each in candidates {
    each.entry.score == @score(each.entry.target, each.entry.source)
      and each.entry.target < @fields.targets.size
      and each.entry.source < @fields.sources.size
  })
    and candidates.all_distinct(each => (each.entry.target, each.entry.source))
    and every target: Size {
      every source: Size {
        if @score(target, source) >= 0 { lists(candidates, target, source) }
      }
    }
}

spec fn is_real(lineup: Lineup, candidate: Candidate) -> Bool {
  lineup.weight(candidate.entry.target, candidate.entry.source) is some(weight)
    and weight.score == candidate.entry.score
    and weight.evidence == candidate.evidence
}

spec fn lists(candidates: [Candidate], target: Int, source: Int) -> Bool {
  candidates.any(each => each.entry.target == target and each.entry.source == source)
}
