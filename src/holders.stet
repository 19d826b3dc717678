// Turns what each type holds into what holds each type.
import ./model { TypeId }

// For each type that's a part of others, those others.
pub type Holders = Map<TypeId, List<TypeId>>

pub spec fn is_filed(holders: Holders, outer: TypeId, inner: TypeId) -> Bool {
  holders.get(inner) is some(ids) and ids.has(outer)
}

// `parts_by_id` has a list for each type.
pub fn find(parts_by_id: [List<TypeId>]) -> Holders {
  claim every outer, parts in parts_by_id {
    every inner in parts { is_filed(result, outer, inner) }
  }

  var holders = Map<TypeId, List<TypeId>>()
  for id, parts in parts_by_id {
    invariant every outer in 0..id {
      every inner in parts_by_id[outer] { is_filed(holders, outer, inner) }
    }

    for at, part in parts {
      invariant every outer in 0..id {
        every inner in parts_by_id[outer] { is_filed(holders, outer, inner) }
      }

      invariant every done in parts[..at] { is_filed(holders, id, done) }

      holders.get_or_insert(part, []).push(id)
    }
  }

  holders
}
