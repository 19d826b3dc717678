// Finds the pairs of fields that are worth comparing, so that a round needn't compare them all.
// This is only for speed. It may offer too many pairs, but it's proved never to leave out one that
// evidence.stet would match.
import ./evidence {
  Comparison, RecordKey, brings_up, could_match, has_key, is_joined_name, is_name_of, joined_names,
  named_groups, record_key,
}
import ./model { Model }
import ./paths { FieldPath, Step }
import ./rounds { Fields }

// What a field is indexed by.
type Clue =
  | bare(Text)  // a name of its own, or a joined one
  | in_group(group: Text, name: Text)
  | record(RecordKey)

spec fn is_clue(model: Model, how: Comparison, path: FieldPath, clue: Clue) -> Bool {
  match clue {
    :bare(name) => is_name_of(path, name)
    :in_group(key, name) => how is :across_groups(_)
      and path.steps.last() is some(step)
      and has_key(step, name)
      and named_groups(path).any(group => has_key(group, key))
    :record(key) => how is :side_by_side and record_key(model, paths.type_of(path)) == key
  }
}

// For each target, the sources that are worth comparing with it.
pub fn find_likely(model: Model, fields: Fields, how: Comparison) -> List<Set<Size>> {
  claim result.size == fields.targets.size
  claim every target_at, target in fields.targets {
    every source_at, source in fields.sources {
      if could_match(model, how, target, source) { result[target_at].has(source_at) }
    }
  }

  by_clue = index_by_clue(model, how, fields.sources)
  var likely = fields.targets.map(target => follow_a_lead(model, how, by_clue, target))
  if how is :side_by_side { return likely }

  // A source that's in fewer groups than its target is found from the other end.
  targets_by_clue = index_by_clue(model, how, fields.targets)
  for source_at, source in fields.sources {
    invariant likely.size == fields.targets.size
    invariant every target_at, target in fields.targets {
      every at, each in fields.sources {
        if brings_up(model, how, target, each)
            or at < source_at and brings_up(model, how, each, target) {
          likely[target_at].has(at)
        }
      }
    }

    spec before = likely
    found = follow_a_lead(model, how, targets_by_clue, source).keys()
    for count, target_at in found {
      invariant likely.size == before.size
      invariant every at, sources in before {
        every each in sources { likely[at].has(each) }
      }

      invariant every done in found[..count] { done < likely.size and likely[done].has(source_at) }

      likely[target_at].add(source_at)
    }
  }

  likely
}

// For each clue, the positions of the fields that have it.
type Index = Map<Clue, List<Size>>

spec fn is_filed(index: Index, clue: Clue, at: Int) -> Bool {
  index.get(clue) is some(sharing) and sharing.any(each => each == at)
}

spec fn is_indexed(model: Model, how: Comparison, index: Index, field: FieldPath, at: Int) -> Bool {
  every clue: Clue {
    if is_clue(model, how, field, clue) { is_filed(index, clue, at) }
  }
}

fn index_by_clue(model: Model, how: Comparison, fields: [FieldPath]) -> Index {
  claim every at, field in fields { is_indexed(model, how, result, field, at) }

  var index = Map<Clue, List<Size>>()
  for at, field in fields {
    invariant every done in 0..at {
      every clue: Clue {
        if is_clue(model, how, fields[done], clue) { is_filed(index, clue, done) }
      }
    }

    clues = clues_of(model, how, field)
    for count, clue in clues {
      invariant every done in 0..at {
        every other: Clue {
          if is_clue(model, how, fields[done], other) { is_filed(index, other, done) }
        }
      }

      invariant every other in clues[..count] { is_filed(index, other, at) }

      index.get_or_insert(clue, []).push(at)
    }
  }

  index
}

// Finds the fields that this one may bring up, by the lead that has the fewest.
fn follow_a_lead(model: Model, how: Comparison, index: Index, path: FieldPath) -> Set<Size> {
  claim every other: FieldPath {
    every at: Size {
      if brings_up(model, how, path, other) and is_indexed(model, how, index, other, at) {
        result.has(at)
      }
    }
  }

  leads = leads_from(model, how, path)
  clues = leads.min_by(lead => lead.sum(clue => index.get(clue)?.size else 0))
    else panic("every field has a lead")
  var found = Set<Size>()
  for count, clue in clues {
    invariant every done in clues[..count] {
      every at: Size {
        if is_filed(index, done, at) { found.has(at) }
      }
    }

    if index.get(clue) is some(sharing) { found.extend(sharing) }
  }

  found
}

fn clues_of(model: Model, how: Comparison, path: FieldPath) -> List<Clue> {
  claim every clue: Clue {
    if is_clue(model, how, path, clue) { result.has(clue) }
  }

  var clues = bare_clues(keys_of(path.last()) + joined_names(path))
  prove every name: Text {
    if is_name_of(path, name) { clues.has(Clue.bare(name)) }
  }

  if how is :across_groups(_) {
    grouped = named_groups(path).flat_map(group => clues_in_group(group, path.last()))
    prove every key: Text {
      every name: Text {
        if is_clue(model, how, path, :in_group(key, name)) { grouped.has(Clue.in_group(key, name)) }
      }
    }

    return clues + grouped
  }

  if record_key(model, path.type_id()) is some(key) { clues.push(:record(key)) }
  clues
}

// Each lead is a list of clues. Any field that this one brings up has a clue from each, so it's
// enough to follow one. A name such as Value may be in thousands of places, but seldom along with
// each group.
fn leads_from(model: Model, how: Comparison, path: FieldPath) -> List<List<Clue>> {
  claim not result.is_empty()
  claim every other: FieldPath {
    if brings_up(model, how, path, other) {
      every lead in result { lead.any(clue => is_clue(model, how, other, clue)) }
    }
  }

  groups = named_groups(path)
  if how is :side_by_side or groups.is_empty() { return [clues_of(model, how, path)] }
  groups.map(group => lead_through(group, path))
}

fn lead_through(group: Step, path: FieldPath) -> List<Clue> {
  claim every name: Text {
    if is_joined_name(path, name) { result.has(Clue.bare(name)) }
  }

  claim every key: Text {
    every name: Text {
      if has_key(group, key) and has_key(path.last(), name) { result.has(Clue.in_group(key, name)) }
    }
  }

  clues_in_group(group, path.last()) + bare_clues(joined_names(path))
}

fn keys_of(step: Step) -> List<Text> {
  claim every key: Text { result.has(key) == has_key(step, key) }

  var keys = copy step.wire_keys
  keys.push_unique(step.key)
  keys
}

fn bare_clues(names: [Text]) -> List<Clue> {
  claim every name in names { result.has(Clue.bare(name)) }

  names.map(name => Clue.bare(name))
}

fn clues_in_group(group: Step, field: Step) -> List<Clue> {
  claim every key: Text {
    every name: Text {
      if has_key(group, key) and has_key(field, name) { result.has(Clue.in_group(key, name)) }
    }
  }

  keys_of(group).flat_map(key => keys_of(field).map(name => Clue.in_group(key, name)))
}
