// What's left of a fault plan that's being shrunk. Faults can be taken out of it, and the rest can
// be moved earlier.

import ./fault { Episode, Fault, PlannedFault }
import ./handler { NodeId }
import ./time { Horizon, Span, is_past }

// Faults that can only be taken out together: an episode, a pair of jumps, or else a single fault.
// A group is named after the place of the first of them to happen.
internal type Group = Size

// `place` and `at` are where and when the original plan had the fault.
internal data Entry { place: Size, group: Group, at: Span, fault: Fault }

// The entries are in the order that they happen.
internal type Plan { internal readonly entries: List<Entry>, internal readonly moved_by: Span = 0s }

internal fn Plan.new(faults: [PlannedFault]) -> Plan {
  claim result.size() == faults.size

  var entries = List.filled_by(faults.size, place => {
    Entry { place, group: place, at: faults[place].at, fault: faults[place].fault }
  })

  entries.sort_by(entry => entry.at)

  // For each fault that would complete a group, the groups that are waiting for it, oldest first.
  var waiting = Map<Partner, Deque<Group>>()
  for edit entry in entries {
    if as_partner(entry.fault) is some(partner)
        and edit waiting.get(partner) is some(groups)
        and groups.pop_front() is some(group) {
      entry.group = group
    } else if partner_of(entry.fault) is some(partner) {
      waiting.get_or_insert(partner, Deque()).push_back(entry.group)
    }
  }

  Plan { entries }
}

// The faults that can complete a group. A Fault can't be a key, since a Link has floats.
type Partner = end(Episode) | jump(node: NodeId, by: Duration)

fn as_partner(fault: Fault) -> Partner? {
  match fault {
    :end(episode) => :end(episode)
    :jump_clock(id, by) => :jump(id, by)
    else => none
  }
}

fn partner_of(fault: Fault) -> Partner? {
  match fault {
    :begin(episode) => :end(episode)
    :jump_clock(id, by) => :jump(id, -by)
    else => none
  }
}

internal fn Plan.size(self) -> Size { @entries.size }

// The plan as a setup has it, with the faults in their original order.
internal fn Plan.faults(self) -> List<PlannedFault> {
  @entries
    .sorted_by(entry => entry.place)
    .map(entry => PlannedFault { at: max(entry.at - @moved_by, 0s), fault: entry.fault })
}

// The first entry of each group that begins by the horizon.
internal fn Plan.beginnings(self, horizon: Horizon = none) -> List<Entry> {
  @entries.filter(entry => entry.group == entry.place and not @is_late(entry, horizon))
}

// The first entry of each of the other groups.
internal fn Plan.late_beginnings(self, horizon: Horizon) -> List<Entry> {
  @entries.filter(entry => entry.group == entry.place and @is_late(entry, horizon))
}

fn Plan.is_late(self, entry: Entry, horizon: Horizon) -> Bool {
  is_past(entry.at - @moved_by, horizon)
}

// Takes out the whole group of each of these entries.
internal fn Plan.without(self, unwanted: [Entry]) -> Plan {
  groups = Set.of(unwanted.map(entry => entry.group))
  Plan { entries: @entries.filter(entry => not groups.has(entry.group)), moved_by: @moved_by }
}

// Moves the faults earlier by `length`, and takes out those that would then be before 0s. Plain
// faults that were planned for 0s stay there. Returns none if another would join one of those,
// since it might then happen first.
internal fn Plan.skipping(self, length: Span) -> Plan? {
  require length > 0s

  moved_by = @moved_by + length
  rest = @without(@entries.filter(entry => entry.at < moved_by and not entry.stays())).entries
  if rest.any(entry => entry.stays()) and rest.any(entry => entry.at == moved_by) { return none }
  Plan { entries: rest, moved_by }
}

fn Entry.stays(self) -> Bool { @at == 0s and @fault is not (:begin(_) | :end(_)) }
