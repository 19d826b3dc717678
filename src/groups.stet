// Finds the optional groups that are made for the values that hints give. A value never makes its
// group by itself: it's written only if the group is there, once the other fields are filled.
import ./conversions
import ./guide { Guide }
import ./model { Model }
import ./pairing { Pairing }
import ./paths { FieldPath }
import ./plan { Entry }
import ./routes

// A target group that's made if its partner is there, or always if it has none. Either way, the
// groups around it have to be there already.
pub data Made { group: FieldPath, partner: FieldPath? }

// Whether making a group leaves this entry's field without a zero in place of a missing source. It
// does if each group that the source could be missing with is the partner, or is around that.
spec fn invents_no_zero(model: Model, guide: Guide, entry: Entry, made: Made) -> Bool {
  :filled(fill) = entry.outcome else return true
  is_exposed = routes.is_inside(entry.target.route, made.group.route)
    and fill.fallback is none
    and model.types.get(paths.type_of(entry.target))?.shape is not some(:pointer(_) | :slice(_))
    and every size in made.group.route.size + 1..entry.target.steps.size {
      not paths.is_optional_group(model, entry.target, size)
    }

  not is_exposed or every size in 1..fill.source.steps.size {
    if guide.could_lack(model, fill.source, size) {
      made.partner is some(partner) and routes.holds(fill.source.route[..size], partner.route)
    }
  }
}

// A group comes before those inside it.
pub fn made_for_values(
  model: Model,
  entries: [Entry],
  paired: Pairing,
  guide: Guide,
) -> List<Made> {
  // **A value never turns a missing group into zeros.**
  claim every made in result {
    every entry in entries { invents_no_zero(model, guide, entry, made) }
  }

  holders = entries
    .filter(entry => entry.hinted_value() is not none)
    .flat_map(entry => entry.target.optional_groups(model))
  Map
    .of(holders, group => (group.route, group))
    .map((route, group) => Made { group, partner: paired.partners.get(route)?.source })
    .filter(made => entries.all(entry => allows(model, guide, entry, made)))
}

// A field that's filled from outside the partner has its own say in when its group is made. So has
// one that needs its group to be nil when some group inside the partner is.
fn allows(model: Model, guide: Guide, entry: Entry, made: Made) -> Bool {
  claim if result { invents_no_zero(model, guide, entry, made) }

  :filled(fill) = entry.outcome else return true
  if not made.group.encloses(entry.target) { return true }
  partner = made.partner else return false
  may_be_missing = fill.source.optional_groups(model)
    .any(group => partner.encloses(group) and guide.is_unsettled(model, group))
  shows_it = fill.fallback is not none
    or conversions.can_be_absent(model.shape(entry.target.type_id()))
    or entry.target.optional_groups(model).any(group => made.group.encloses(group))
  partner.encloses(fill.source) and (shows_it or not may_be_missing)
}
