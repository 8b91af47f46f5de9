// A plain model that reads a trace of puppets, and checks that each event was allowed and that none
// is missing. It's written from the README's rules, and calls none of the simulator's logic.

import faultsim { Delay, DropReason, Fault, Link, MessageId, NodeId, QueuePolicy, Setup }
import ./puppets { Disk, Order, Report }

type Trace = faultsim.Trace<Disk, Order, Text>

// How many things were scheduled before this one. Simultaneous events go by their turns.
type Turn = Int

data Machine {
  policy: QueuePolicy,
  // This is none once it has started or crashed.
  start_turn: Turn?,
  // How many orders it has followed since it started, or none while it's down.
  memory: Int? = none,
  diary: List<Text> = [],
  queue: List<MessageId> = [],
  // When it last began to wait out a service time.
  busy_since: Duration = 0s,
  service_turn: Turn = 0,
  // The clock's reading in picoseconds.
  clock: Int = 0,
  timers: Map<Text, Timer> = Map(),
  drift: Int = 0,
  // Whether a plain crash has hit it since it last started.
  is_held_down: Bool = false,
  // The latest plain drift, with the position of its event.
  plain_drift: (Int, Int) = (-1, 0),
}

// An episode that has begun, and hasn't come to its own end. A plain fault may have ended it.
data Spell { episode: faultsim.Episode, began: Duration, position: Int, is_in_force: Bool = true }

// How many picoseconds are left by its node's clock. The two only differ by its jitter.
data Timer { turn: Turn, least_left: Int, most_left: Int }

data Flight {
  turn: Turn,
  route: (NodeId, NodeId),
  link: Link,
  was_cut: Bool,
  // When it may land, if it doesn't wait for another.
  earliest: Duration,
  latest: Duration,
  // On an ordered link, only a message that's lost can be overtaken.
  was_overtaken: Bool = false,
}

fn Flight.is_ordered(self) -> Bool { @link.keeps_order and not @was_cut }

// Something that's yet to happen, at some time in a range.
data Due { turn: Turn, earliest: Duration, latest: Duration }

type Auditor {
  trace: Trace,
  machines: List<Machine>,
  // links[from][to].
  links: List<List<Link>>,
  // The plain partitions and cuts since the last plain heal.
  cuts: List<Fault> = [],
  spells: List<Spell> = [],
  faults_left: List<(Turn, faultsim.PlannedFault)>,
  flights: Map<MessageId, Flight> = Map(),
  // When a message that was kept in order last got to the end of each route.
  last_arrivals: Map<(NodeId, NodeId), Duration> = Map(),
  now: Duration = 0s,
  turn_count: Int,
  // The time and turn of the latest event.
  latest: (Duration, Turn) = (0s, -1),
  position: Int = 0,
  sent_count: Int = 0,
  // The outcome that's owed once a node has sent to one that doesn't exist.
  misaddressed: faultsim.Outcome? = none,
}

pub fn audit(report: Report) {
  setup = report.trace.setup
  size = setup.nodes.size
  var auditor = Auditor {
    trace: report.trace,
    machines: List.filled_by(size, id => Machine {
      policy: setup.queues.get(id) else setup.queue,
      start_turn: setup.faults.size + id,
    }),
    links: List.filled(size, List.filled(size, setup.link)),
    faults_left: List
      .filled_by(setup.faults.size, turn => (turn, setup.faults[turn]))
      .sorted_by(((_, planned)) => planned.at),
    turn_count: setup.faults.size + size,
  }

  for event in report.trace.events {
    expect event.at < setup.time_limit and auditor.position < setup.event_limit
    expect auditor.misaddressed is none
    auditor.wait_until(event.at)
    auditor.follow_event(event.kind)
    auditor.position += 1
  }

  auditor.follow_ending()
  expect auditor.sent_count == report.trace.messages.size and report.nodes.size == size
  for id, machine in auditor.machines {
    node = report.nodes[id]
    expect node.id == id and node.volatile == machine.memory and node.durable.diary == machine.diary
    expect node.queue_size() == machine.queue.size
    expect node.clock(auditor.now) == machine.clock.floor_div(1_000_000) * 1us
  }
}

// However the run ended, it skipped nothing that was due, and had a reason to stop.
fn Auditor.follow_ending(self) {
  left = @all_that_is_due()
  expect left.all(due => (due.latest, due.turn) > @latest)

  Setup { time_limit, event_limit, .. } = @trace.setup
  if @trace.outcome is not :violated(_) and @misaddressed is some(outcome) {
    expect @trace.outcome == outcome
  }

  match @trace.outcome {
    :idle => expect left.is_empty()
    :time_limit => expect not left.is_empty() and left.all(due => due.latest >= time_limit)
    :event_limit => expect @position == event_limit and left.any(due => due.earliest < time_limit)
    :unknown_recipient(_, _) => expect @misaddressed is not none
    :panicked(_) => panic("puppets don't panic")
    // Only the test that passed the check knows when it should have failed.
    :violated(_) => expect @position > 0
  }
}

fn Auditor.all_that_is_due(self) -> List<Due> {
  var left =
    @faults_left.map(((turn, planned)) => Due { turn, earliest: planned.at, latest: planned.at })
  for message, flight in @flights {
    left.push(Due {
      turn: flight.turn,
      earliest: flight.earliest,
      latest: @latest_landing(message, flight),
    })
  }

  for machine in @machines {
    if machine.start_turn is some(turn) { left.push(Due { turn, earliest: 0s, latest: 0s }) }
    if not machine.queue.is_empty() {
      Delay { shortest, longest } = machine.policy.service_time
      left.push(Due {
        turn: machine.service_turn,
        earliest: machine.busy_since + shortest,
        latest: machine.busy_since + longest,
      })
    }

    rate = 1_000_000 + machine.drift
    for _, timer in machine.timers {
      left.push(Due {
        turn: timer.turn,
        earliest: @now + max(timer.least_left, 0).ceil_div(rate) * 1us,
        latest: @now + max(timer.most_left, 0).ceil_div(rate) * 1us,
      })
    }
  }

  left
}

// On an ordered link, a message may have to wait for any that's ahead of it.
fn Auditor.latest_landing(self, message: MessageId, flight: Flight) -> Duration {
  if not flight.is_ordered() { return flight.latest }
  var latest = max(flight.latest, @last_arrivals.get(flight.route) else 0s)
  for earlier, other in @flights {
    if earlier < message and other.route == flight.route and other.is_ordered() {
      latest = max(latest, other.latest)
    }
  }

  latest
}

// Lets time pass, a microsecond at a time. No timer may be due while it does.
fn Auditor.wait_until(edit self, time: Duration) {
  expect time >= @now
  while @now < time {
    @now += 1us
    for edit machine in @machines {
      machine.clock += 1_000_000 + machine.drift
      for _, edit timer in machine.timers {
        expect timer.most_left > 0
        timer.least_left -= 1_000_000 + machine.drift
        timer.most_left -= 1_000_000 + machine.drift
      }
    }
  }
}

fn Auditor.next_turn(edit self) -> Turn {
  @turn_count += 1
  @turn_count - 1
}

// Every event calls this once, with the turn that it was scheduled in.
fn Auditor.take_turn(edit self, turn: Turn) {
  expect (@now, turn) > @latest
  @latest = (@now, turn)
}

fn Auditor.follow_event(edit self, kind: faultsim.EventKind<Text>) {
  // A fault comes at its time, and before anything else.
  if @faults_left.first() is some((_, next)) and next.at <= @now {
    (turn, planned) = @faults_left.remove(0)
    expect planned.at == @now
    @take_turn(turn)
    return @follow_fault(planned.fault, kind)
  }

  match kind {
    :started(id) => {
      expect @now == 0s
      @take_turn(@machines[id].start_turn else panic("node {id} started when it shouldn't have"))
      @start(id)
    }
    :queued(message) => @enqueue(message)
    :displaced(message, dropped) => {
      edit machine = @machines[@trace.messages[message].to]
      expect machine.queue.size == machine.policy.capacity
        and machine.policy.overflow == :drop_oldest
      expect machine.queue.remove(0) == dropped
      machine.queue.push(message)
      @arrive(message)
    }
    :dropped(message, reason) => @drop(message, reason)
    :handled(message) => @handle(message)
    :fired(id, name) => {
      timer = @machines[id].timers.swap_remove(name) else panic("timer {name} wasn't set")
      expect timer.least_left <= 0
      @take_turn(timer.turn)
      @react(id, [:say(name)])
    }
    :crashed(_, _) | :already_up(_) | :fault(_) => panic("a fault happened that wasn't planned")
  }
}

fn Auditor.follow_fault(edit self, fault: Fault, kind: faultsim.EventKind<Text>) {
  if fault is not (:crash(_) | :restart(_) | :begin(_) | :end(_)) {
    expect kind == :fault(Box.of(fault))
  }

  size = @machines.size
  match fault {
    :crash(id) => {
      @crash(id, kind)
      @machines[id].is_held_down = true
    }
    :restart(id) => {
      @overrule(trouble => trouble == :crash(id))
      if @machines[id].memory is none {
        expect kind == :started(id)
        @start(id)
      } else {
        expect kind == :already_up(id)
      }
    }
    :partition(_) | :cut(_, _) => @cuts.push(fault)
    :heal => {
      @cuts.clear()
      @overrule(trouble => trouble is :partition(_))
    }
    :set_link(from, to, link) => @links[from][to] = link
    :set_every_link(link) => @links = List.filled(size, List.filled(size, link))
    :jump_clock(id, by) => @machines[id].clock += by.micros() * 1_000_000
    :drift_clock(id, drift) => {
      @machines[id].plain_drift = (@position, drift)
      @change_drift(id, kind)
    }
    :begin(episode) => @begin_episode(episode, kind)
    :end(episode) => @end_episode(episode, kind)
  }
}

fn Auditor.begin_episode(edit self, episode: faultsim.Episode, kind: faultsim.EventKind<Text>) {
  @spells.push(Spell { episode, began: @now, position: @position })
  match episode.trouble {
    :crash(id) => @crash(id, kind)
    :partition(side) => expect kind == :fault(Box.of(:partition(side)))
    :drift_clock(id, _) => @change_drift(id, kind)
  }
}

fn Auditor.end_episode(edit self, episode: faultsim.Episode, kind: faultsim.EventKind<Text>) {
  place =
    @spells.find_where(spell => spell.episode == episode and spell.began + episode.length == @now)
  spell = @spells.remove(place else panic("an episode ended that hadn't begun"))
  others = @troubles_in_force()
  match episode.trouble {
    :crash(id)
        if spell.is_in_force and not others.has(:crash(id)) and not @machines[id].is_held_down => {
      expect kind == :started(id)
      @start(id)
    }
    :partition(_)
      if spell.is_in_force
        and @cuts.is_empty()
        and not others.any(other => other is :partition(_)) => expect kind == :fault(Box.of(:heal))
    :drift_clock(id, _) if spell.position > @latest_drift(id).0 => @change_drift(id, kind)
    else => expect kind == :fault(Box.of(:end(episode)))
  }
}

// A plain fault ends some of the episodes early.
fn Auditor.overrule(edit self, is_ended: fn(faultsim.Trouble) -> Bool) {
  for edit spell in @spells {
    if is_ended(spell.episode.trouble) { spell.is_in_force = false }
  }
}

fn Auditor.troubles_in_force(self) -> List<faultsim.Trouble> {
  @spells.filter(spell => spell.is_in_force).map(spell => spell.episode.trouble)
}

fn Auditor.is_cut(self, from: NodeId, to: NodeId) -> Bool {
  @cuts.has(:cut(from, to))
    or @cuts.any(cut => cut is :partition(side) and side.has(from) != side.has(to))
    or @troubles_in_force()
      .any(trouble => trouble is :partition(side) and side.has(from) != side.has(to))
}

// Of the drifts in force on a node, the one that began last, with the position of its event.
fn Auditor.latest_drift(self, id: NodeId) -> (Int, Int) {
  var latest = @machines[id].plain_drift
  for spell in @spells {
    if spell.episode.trouble is :drift_clock(node, drift)
        and node == id
        and spell.position > latest.0 {
      latest = (spell.position, drift)
    }
  }

  latest
}

fn Auditor.change_drift(edit self, id: NodeId, kind: faultsim.EventKind<Text>) {
  (_, drift) = @latest_drift(id)
  expect kind == :fault(Box.of(:drift_clock(id, faultsim.Drift(drift))))
  @machines[id].drift = drift
  for entry in @machines[id].timers.entry_list().sorted_by(entry => entry.value.turn) {
    turn = @next_turn()
    @machines[id].timers[entry.key] = Timer { ..entry.value, turn }
  }
}

fn Auditor.crash(edit self, id: NodeId, kind: faultsim.EventKind<Text>) {
  expect kind == :crashed(id, @machines[id].queue)
  @machines[id] = Machine {
    ..@machines[id],
    start_turn: none,
    memory: none,
    queue: [],
    timers: Map(),
  }
}

fn Auditor.start(edit self, id: NodeId) {
  expect @machines[id].memory is none
  @machines[id].memory = 0
  @machines[id].start_turn = none
  @machines[id].is_held_down = false
  @react(id, @trace.setup.nodes[id].script)
}

// A node's state changes even if it sends to a node that doesn't exist, but nothing else does.
fn Auditor.react(edit self, id: NodeId, orders: [Order]) {
  edit machine = @machines[id]
  machine.memory = (machine.memory else panic("a node acted while it was down")) + orders.size
  for order in orders {
    if order is :say(word) {
      machine.diary.push("{word} at {machine.clock.floor_div(1_000_000) * 1us}")
    }
  }

  for order in orders {
    if order is :send(to, _) and not (0 <= to < @machines.size) {
      @misaddressed = :unknown_recipient(id, to)
      return
    }
  }

  // Its messages are scheduled before its timers.
  for order in orders {
    if order is :send(to, body) { @send(id, to, body) }
  }

  for order in orders {
    match order {
      :set(name, after) => @set_timer(id, name, after, 0s)
      :set_roughly(name, after, jitter) => @set_timer(id, name, after, jitter)
      :cancel(name) => _ = @machines[id].timers.swap_remove(name)
      :say(_) | :send(_, _) => {}
    }
  }
}

fn Auditor.send(edit self, from: NodeId, to: NodeId, body: Order) {
  original = faultsim.Envelope<Order> { from, to, body, sent_by: @position }
  @launch(original)
  is_repeated = @trace.messages.get(@sent_count)?.is_duplicate == true
  expect @links[from][to].duplication != if is_repeated { 0.0 } else { 1.0 }
  if is_repeated {
    @launch(faultsim.Envelope { ..original, is_duplicate: true })
  }
}

fn Auditor.set_timer(edit self, id: NodeId, name: Str, after: Duration, jitter: Duration) {
  turn = @next_turn()
  @machines[id].timers[name] = Timer {
    turn,
    least_left: after.micros() * 1_000_000,
    most_left: (after + jitter).micros() * 1_000_000,
  }
}

fn Auditor.launch(edit self, envelope: faultsim.Envelope<Order>) {
  expect @trace.messages[@sent_count] == envelope
  (from, to) = (envelope.from, envelope.to)
  link = @links[from][to]
  var flight = Flight {
    turn: @next_turn(),
    route: (from, to),
    link,
    was_cut: @is_cut(from, to),
    earliest: @now,
    latest: @now,
  }

  if not flight.was_cut {
    flight.earliest += link.latency.shortest
    flight.latest += link.latency.longest
    if link.stall == 1.0 { flight.earliest += link.stall_time.shortest }
    if link.stall > 0.0 { flight.latest += link.stall_time.longest }
  }

  @flights[@sent_count] = flight
  @sent_count += 1
}

// Ends a message's flight, which can only happen once.
fn Auditor.land(edit self, message: MessageId, is_lost: Bool = false) -> Flight {
  flight = @flights.swap_remove(message) else panic("message {message} wasn't in flight")
  @take_turn(flight.turn)
  expect @now >= flight.earliest
  if is_lost {
    expect flight.link.loss > 0.0 and not flight.was_cut
  } else {
    expect (flight.link.loss < 1.0 or flight.was_cut) and not flight.was_overtaken
  }

  if is_lost or not flight.is_ordered() {
    expect @now <= flight.latest
    return flight
  }

  // It can only be late by landing together with the one ahead of it.
  expect @now <= flight.latest or @last_arrivals.get(flight.route) == @now
  @last_arrivals[flight.route] = @now
  for earlier, edit other in @flights {
    if earlier < message and other.route == flight.route and other.is_ordered() {
      expect other.link.loss > 0.0
      other.was_overtaken = true
    }
  }

  flight
}

// A message reaches a node, whether or not that's running.
fn Auditor.cross(edit self, message: MessageId) {
  flight = @land(message)
  (from, to) = flight.route
  expect not flight.was_cut and not @is_cut(from, to)
}

// A message reaches a node that's running.
fn Auditor.arrive(edit self, message: MessageId) {
  @cross(message)
  expect @machines[@trace.messages[message].to].memory is not none
}

fn Auditor.enqueue(edit self, message: MessageId) {
  @arrive(message)
  id = @trace.messages[message].to
  if @machines[id].queue.is_empty() { @begin_service(id) }
  edit machine = @machines[id]
  machine.queue.push(message)
  expect machine.queue.size <= machine.policy.capacity
}

fn Auditor.begin_service(edit self, id: NodeId) {
  turn = @next_turn()
  @machines[id].service_turn = turn
  @machines[id].busy_since = @now
}

fn Auditor.drop(edit self, message: MessageId, reason: DropReason) {
  (from, to) = (@trace.messages[message].from, @trace.messages[message].to)
  match reason {
    :lost => _ = @land(message, is_lost: true)
    :partitioned => expect @land(message).was_cut or @is_cut(from, to)
    :node_down => {
      @cross(message)
      expect @machines[to].memory is none
    }
    :queue_full => {
      @arrive(message)
      machine = @machines[to]
      expect machine.queue.size == machine.policy.capacity
        and machine.policy.overflow == :drop_newest
    }
  }
}

fn Auditor.handle(edit self, message: MessageId) {
  envelope = copy @trace.messages[message]
  edit machine = @machines[envelope.to]
  place = machine.queue.find(message) else panic("message {message} wasn't waiting")
  match machine.policy.discipline {
    :oldest_first => expect place == 0
    :newest_first => expect place == machine.queue.size - 1
    :random => {}
  }

  Delay { shortest, longest } = machine.policy.service_time
  expect shortest <= @now - machine.busy_since <= longest
  _ = machine.queue.remove(place)
  @take_turn(@machines[envelope.to].service_turn)

  // The next message's service is scheduled before what this one leads to.
  @begin_service(envelope.to)
  @react(envelope.to, [envelope.body])
}
