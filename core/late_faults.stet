// Takes out the faults that are planned for after the horizon, which no try can reach.

import ./harshness { Comparison, Original, can_relieve }
import ./plan { Plan }
import ./time { Horizon }

// Takes out each group that begins past the horizon, unless the plan would then be harsher than
// `original`. It mustn't be harsher to begin with.
//
// They're decided from first to last, since a drift or a link setting can be needed just to replace
// the one before it.
internal fn without_late_faults(plan: Plan, original: Original, horizon: Horizon) -> Plan {
  claim result.size() <= plan.size()
  claim if horizon is none { identical(result, plan) }

  late = plan.late_beginnings(horizon)
  if late.is_empty() { return plan }

  relievers = Set.of(late.filter(first => can_relieve(first.fault)).map(first => first.group))
  var kept = Set.of(plan.beginnings(horizon).map(first => first.group)).union(relievers)
  var so_far = Comparison.new(original)
  entries = original.plan.entries
  for position, entry in entries {
    if relievers.has(entry.group) {
      kept.swap_remove(entry.group)
      if so_far.is_relieved_by(entry)
          and so_far.becomes_harsher(entries[position..], kept, plan.moved_by) {
        kept.add(entry.group)
      }
    }

    so_far.apply(entry, kept)
  }

  plan.without(late.filter(first => not kept.has(first.group)))
}
