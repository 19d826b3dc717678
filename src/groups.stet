// Finds the optional groups that are made for the values that hints give. A value never makes its
// group by itself: it's written only if the group is there, once the other fields are filled.
import ./conversions
import ./guide { Guide }
import ./model { Model }
import ./pairing { Pairing }
import ./paths { FieldPath }
import ./plan { Entry }

// A target group that's made if its partner is there, or always if it has none. Either way, the
// groups around it have to be there already.
pub data Made { group: FieldPath, partner: FieldPath? }

// A group comes before those inside it.
pub fn made_for_values(model: Model, entries: [Entry], paired: Pairing) -> List<Made> {
  // **A value never turns a missing group into zeros.**
  claim every made in result {
    every entry in entries { allows(model, paired.guide, entry, made) }
  }

  holders = entries
    .filter(entry => entry.hinted_value() is not none)
    .flat_map(entry => entry.target.optional_groups(model))
  Map
    .of(holders, group => (group.route, group))
    .map((route, group) => Made { group, partner: paired.partners.get(route) })
    .filter(made => entries.all(entry => allows(model, paired.guide, entry, made)))
}

// A field that's filled from outside the partner has its own say in when its group is made. So has
// one that needs its group to be nil when some group inside the partner is.
fn allows(model: Model, guide: Guide, entry: Entry, made: Made) -> Bool {
  :filled(fill) = entry.outcome else return true
  if not made.group.encloses(entry.target) { return true }
  partner = made.partner else return false
  may_be_missing = fill.source.optional_groups(model)
    .any(group => partner.encloses(group) and guide.absence(group.route) == :must_be_kept)
  shows_it = fill.fallback is not none
    or conversions.can_be_absent(model.shape(entry.target.type_id()))
    or entry.target.optional_groups(model).any(group => made.group.encloses(group))
  partner.encloses(fill.source) and (shows_it or not may_be_missing)
}
