// Decides what shrinking tries next. It knows nothing about the user's system or failure.
//
// It changes a stretch of the best schedule so far: first all of it, then each half, and so on down
// to single items. It's finished when a whole round of that has found nothing simpler.

import ./harshness { can_relieve, is_harsher }
import ./network { Link }
import ./plan { Entry, Plan }
import ./script { Script }
import ./setup { Setup }

// All that shrinking may change about a run.
internal data Schedule { plan: Plan, script: Script }

internal type Search {
  original: Plan,
  node_count: Size,
  usual_link: Link,
  best: Schedule,
  // The next stretch is the `width` items before `end`. They're taken from last to first, so that a
  // change doesn't renumber those that are still to come.
  width: Size = 0,
  end: Size = 0,
  needs_another_round: Bool = true,
}

// `script` is what a run of this setup chose.
internal fn Search.new<D: Owned>(setup: Setup<D>, take script: Script) -> Search {
  plan = Plan.new(setup.faults)
  Search {
    original: plan,
    node_count: setup.nodes.size,
    usual_link: setup.link,
    best: Schedule { plan, script },
  }
}

// Goes on from a schedule whose run was simpler than any before.
internal fn Search.adopt(edit self, take schedule: Schedule) {
  @best = schedule
  @end = min(@end, @item_count())
  @needs_another_round = true
}

// The next schedule to try, or none if the search is finished.
internal fn Search.next(edit self) -> Schedule? {
  loop {
    while @end == 0 {
      if not @start_sweep() { return none }
    }

    end = @end
    @end = max(end - @width, 0)
    if @take_out(@best.plan.beginnings()[@end..end]) is some(schedule) { return schedule }
  }
}

// Begins again from the last item, with narrower stretches or else a new round. Returns false if
// neither is needed.
fn Search.start_sweep(edit self) -> Bool {
  @width = min(@width, @item_count())
  if @width > 1 {
    @width = @width.ceil_div(2)
  } else {
    if not replace(edit @needs_another_round, false) { return false }
    @width = @item_count()
  }

  @end = @item_count()
  true
}

fn Search.item_count(self) -> Size { @best.plan.beginnings().size }

// If a restart or the like has to stay, the other faults in its stretch can still go.
fn Search.take_out(self, groups: [Entry]) -> Schedule? {
  var plan = @best.plan.without(groups)
  if not @allows(plan) {
    plan = @best.plan.without(groups.filter(first => not can_relieve(first.fault)))
  }

  if plan.entries.size == @best.plan.entries.size { return none }
  Schedule { plan, script: @best.script }
}

fn Search.allows(self, plan: Plan) -> Bool {
  not is_harsher(plan, @original, @node_count, @usual_link)
}
