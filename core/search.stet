// Decides what shrinking tries next. It knows nothing about the user's system or failure.
//
// Each pass has a list of items in the best schedule so far, and changes a stretch of them at a
// time: first all of them, then each half, and so on down to single ones. The search is finished
// when a whole round of passes has found nothing simpler.

import ./harshness { Original, can_relieve, is_harsher }
import ./late_faults { without_late_faults }
import ./plan { Entry, Plan }
import ./script { Script }
import ./time { Horizon, Span }
import ./trace { Trace }

// All that shrinking may change about a run.
internal data Schedule { plan: Plan, script: Script }

// A round makes these passes in order.
type Pass =
  // Its items are the plan's groups that begin by the horizon.
  | take_out_faults
  // Its items are the choices that lost, repeated or stalled a message.
  | avoid_mishaps
  // Its items are the times that a run could start from.
  | skip_the_start
  // Their items are the latencies, stalls, service times and timers that were left to chance. A
  // shorter one can bring the failure forward, and a longer one can put an event off until after
  // it.
  | shorten_waits
  | lengthen_waits

// What comes of changing a stretch of items.
type Change =
  | allowed(Schedule)
  | refused
  // Starting at this time is refused because the plan would be harsher, which says that some of the
  // earlier starts would be too.
  | harsher_start(Span)

internal type Search {
  original: Original,
  internal readonly horizon: Horizon,
  // Its plan has no fault past the horizon that could be taken out.
  internal readonly best: Schedule,
  starts: List<Span>,
  passes_left: List<Pass> = [],
  pass: Pass = :take_out_faults,
  // The next stretch is the `width` items before `end`. They're taken from last to first, so that a
  // change doesn't renumber those that are still to come.
  width: Size = 0,
  end: Size = 0,
  needs_another_round: Bool = true,
}

// Whether the best plan has no more faults than this, and just as many if none can be late.
internal spec fn Search.keeps_all_but_late_faults(self, fault_count: Size) -> Bool {
  if @horizon is none { @best.plan.size() == fault_count } else { @best.plan.size() <= fault_count }
}

// `script` is what the trace's run chose.
internal fn Search.new<D: Owned, M: Owned, T: Owned>(
  trace: Trace<D, M, T>,
  take script: Script,
  horizon: Horizon,
) -> Search {
  claim result.horizon == horizon and result.keeps_all_but_late_faults(trace.setup.faults.size)

  original = Original.new(trace.setup)
  var search = Search {
    original,
    horizon,
    best: Schedule { plan: original.plan, script },
    starts: possible_starts(trace),
  }

  search.take_out_late_faults()
  search
}

// Goes on from a schedule whose run was simpler than any before.
internal fn Search.adopt<D: Owned, M: Owned, T: Owned>(
  edit self,
  trace: Trace<D, M, T>,
  take schedule: Schedule,
) {
  claim @keeps_all_but_late_faults((old schedule).plan.size())

  @best = schedule
  @take_out_late_faults()
  @starts = possible_starts(trace)
  @end = min(@end, @item_count())
  @needs_another_round = true
}

// This needs no try, since the best run ended before any of them was due.
fn Search.take_out_late_faults(edit self) {
  @best.plan = without_late_faults(@best.plan, @original, @horizon)
}

// The time of each event. A fault at 0s comes before the nodes start, so the moment before each
// fault is also worth trying.
fn possible_starts<D: Owned, M: Owned, T: Owned>(trace: Trace<D, M, T>) -> List<Span> {
  ending = trace.events.last()?.at else 0s
  var times = trace.events.map(event => event.at)
  for planned in trace.setup.faults {
    if 0s < planned.at <= ending { times.push(planned.at - 1us) }
  }

  times.sort()
  times.dedup()
  times.filter(time => time > 0s)
}

// The next schedule to try, or none if the search is finished.
internal fn Search.next(edit self) -> Schedule? {
  claim identical(@best, old @best) and @horizon == old @horizon

  loop {
    while @end == 0 {
      if not @start_sweep() { return none }
    }

    end = @end
    @move_past_stretch()
    match @change(@end, end) {
      :allowed(schedule) => return schedule
      :refused => {}
      :harsher_start(start) => @move_past_starts_as_harsh_as(start)
    }
  }
}

fn Search.move_past_stretch(edit self) { @end = max(@end - @width, 0) }

// An earlier start is as harsh, unless it keeps a restart or the like that this one skips. A long
// run has too many starts to go through the plan for each.
fn Search.move_past_starts_as_harsh_as(edit self, start: Span) {
  plan = @best.plan
  skipped =
    plan.entries.filter(entry => entry.at < plan.moved_by + start and can_relieve(entry.fault))
  last_relief = (skipped.last()?.at else 0s) - plan.moved_by
  while @end > 0 and @starts[@end - 1] > last_relief { @move_past_stretch() }
}

// Begins again from the last item, with narrower stretches or else the next pass. Returns false if
// there's none.
fn Search.start_sweep(edit self) -> Bool {
  @width = min(@width, @item_count())
  if @width > 1 {
    @width = @width.ceil_div(2)
  } else {
    if @passes_left.is_empty() {
      if not replace(edit @needs_another_round, false) { return false }
      @passes_left = copy Pass.all
    }

    @pass = @passes_left.remove(0)
    @width = @item_count()
  }

  @end = @item_count()
  true
}

fn Search.item_count(self) -> Size {
  match @pass {
    :take_out_faults => @best.plan.beginnings(@horizon).size
    :avoid_mishaps => @best.script.mishaps().size
    :skip_the_start => @starts.size
    :shorten_waits | :lengthen_waits => @best.script.waits().size
  }
}

fn Search.change(self, from: Size, to: Size) -> Change {
  match @pass {
    :take_out_faults => @take_out(@best.plan.beginnings(@horizon)[from..to])
    :avoid_mishaps => @answer(@best.script.mishaps()[from..to], script.no_mishap)
    :skip_the_start => @skip_to(@starts[to - 1])
    :shorten_waits => @answer(@best.script.waits()[from..to], script.shortest)
    :lengthen_waits => @answer(@best.script.waits()[from..to], script.longest)
  }
}

// If a restart or the like has to stay, the other faults in its stretch can still go.
fn Search.take_out(self, groups: [Entry]) -> Change {
  var plan = @best.plan.without(groups)
  if not @allows(plan) {
    plan = @best.plan.without(groups.filter(first => not can_relieve(first.fault)))
  }

  if plan.size() == @best.plan.size() { return :refused }
  :allowed(Schedule { plan, script: @best.script })
}

// Has the nodes start afresh at this time, and follow the rest of the schedule from there.
fn Search.skip_to(self, start: Span) -> Change {
  plan = @best.plan.skipping(start) else return :refused
  if not @allows(plan) { return :harsher_start(start) }
  :allowed(Schedule { plan, script: @best.script.skipping(start) })
}

fn Search.answer(self, positions: [Size], answer: script.Answer) -> Change {
  :allowed(Schedule { plan: @best.plan, script: @best.script.answering(positions, answer) })
}

fn Search.allows(self, plan: Plan) -> Bool { not is_harsher(plan, @original) }
