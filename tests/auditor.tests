// A plain model that reads a trace of puppets, and checks that each event was allowed and that none
// is missing. It's written from the README's rules, and calls none of the simulator's logic.

import faultsim { Delay, DropReason, Fault, Link, MessageId, NodeId, QueuePolicy }
import ./puppets { Disk, Order, Report }

type Trace = faultsim.Trace<Disk, Order, Text>

data Machine {
  policy: QueuePolicy,
  // How many orders it has followed since it started, or none while it's down.
  memory: Int? = none,
  diary: List<Text> = [],
  queue: List<MessageId> = [],
  // When it last began to wait out a service time.
  busy_since: Duration = 0s,
  // The clock's reading, and what's left of each timer, in picoseconds.
  clock: Int = 0,
  timers: Map<Text, Int> = Map(),
  drift: Int = 0,
}

data Flight { sent_at: Duration, link: Link, was_cut: Bool }

type Auditor {
  trace: Trace,
  machines: List<Machine>,
  // links[from][to], and the same for is_cut.
  links: List<List<Link>>,
  is_cut: List<List<Bool>>,
  faults_left: List<faultsim.PlannedFault>,
  flights: Map<MessageId, Flight> = Map(),
  now: Duration = 0s,
  position: Int = 0,
  sent_count: Int = 0,
}

pub fn audit(report: Report) {
  setup = report.trace.setup
  size = setup.nodes.size
  var auditor = Auditor {
    trace: report.trace,
    machines: List.filled_by(size, id => Machine { policy: setup.queues.get(id) else setup.queue }),
    links: List.filled(size, List.filled(size, setup.link)),
    is_cut: List.filled(size, List.filled(size, false)),
    faults_left: setup.faults.sorted_by(planned => planned.at),
  }

  for event in report.trace.events {
    auditor.wait_until(event.at)
    auditor.follow_event(event.kind)
    auditor.position += 1
  }

  expect report.trace.outcome == :idle
  expect auditor.faults_left.is_empty() and auditor.flights.is_empty()
  expect auditor.sent_count == report.trace.messages.size
  for id, machine in auditor.machines {
    expect machine.queue.is_empty() and machine.timers.is_empty()
    expect report.nodes[id].volatile == machine.memory
    expect report.nodes[id].durable.diary == machine.diary
  }
}

// Lets time pass, a microsecond at a time. No timer may be due while it does.
fn Auditor.wait_until(edit self, time: Duration) {
  expect time >= @now
  while @now < time {
    @now += 1us
    for edit machine in @machines {
      machine.clock += 1_000_000 + machine.drift
      for _, edit left in machine.timers {
        expect left > 0
        left -= 1_000_000 + machine.drift
      }
    }
  }
}

fn Auditor.follow_event(edit self, kind: faultsim.EventKind<Text>) {
  // A fault comes at its time, and before anything else.
  if @faults_left.first() is some(next) and next.at <= @now {
    planned = @faults_left.remove(0)
    expect planned.at == @now
    return @follow_fault(planned.fault, kind)
  }

  match kind {
    :started(id) => {
      expect @now == 0s
      @start(id)
    }
    :queued(message) => @enqueue(message)
    :displaced(message, dropped) => {
      edit machine = @machines[@trace.messages[message].to]
      expect machine.queue.size == machine.policy.capacity
        and machine.policy.overflow == :drop_oldest
      expect machine.queue.remove(0) == dropped
      machine.queue.push(message)
      @arrive(message)
    }
    :dropped(message, reason) => @drop(message, reason)
    :handled(message) => @handle(message)
    :fired(id, name) => {
      expect @machines[id].timers.swap_remove(name) is some(left) and left <= 0
      @obey(id, :say(name))
    }
    :crashed(_, _) | :already_up(_) | :fault(_) => panic("a fault happened that wasn't planned")
  }
}

fn Auditor.follow_fault(edit self, fault: Fault, kind: faultsim.EventKind<Text>) {
  if fault is not (:crash(_) | :restart(_)) { expect kind == :fault(Box.of(fault)) }
  size = @machines.size
  match fault {
    :crash(id) => {
      expect kind == :crashed(id, @machines[id].queue)
      @machines[id] = Machine { ..@machines[id], memory: none, queue: [], timers: Map() }
    }
    :restart(id) => if @machines[id].memory is none {
      expect kind == :started(id)
      @start(id)
    } else {
      expect kind == :already_up(id)
    }
    :partition(side) => for inside in side {
      for outside in 0..size {
        if not side.has(outside) {
          (@is_cut[inside][outside], @is_cut[outside][inside]) = (true, true)
        }
      }
    }
    :cut(from, to) => @is_cut[from][to] = true
    :heal => @is_cut = List.filled(size, List.filled(size, false))
    :set_link(from, to, link) => @links[from][to] = link
    :set_every_link(link) => @links = List.filled(size, List.filled(size, link))
    :jump_clock(id, by) => @machines[id].clock += by.micros() * 1_000_000
    :drift_clock(id, drift) => @machines[id].drift = drift
  }
}

fn Auditor.start(edit self, id: NodeId) {
  expect @machines[id].memory is none
  @machines[id].memory = 0
  for order in copy @trace.setup.nodes[id].script { @obey(id, order) }
}

fn Auditor.obey(edit self, id: NodeId, order: Order) {
  edit machine = @machines[id]
  machine.memory = (machine.memory else panic("a node acted while it was down")) + 1
  match order {
    :say(word) => machine.diary.push("{word} at {machine.clock.floor_div(1_000_000) * 1us}")
    :set(name, after) => machine.timers[name] = after.micros() * 1_000_000
    :set_roughly(_, _, _) => panic("the auditor can't tell when such a timer is due")
    :cancel(name) => _ = machine.timers.swap_remove(name)
    :send(to, body) => {
      original = faultsim.Envelope<Order> { from: id, to, body, sent_by: @position }
      @launch(original)
      is_repeated = @trace.messages.get(@sent_count)?.is_duplicate == true
      expect @links[id][to].duplication != if is_repeated { 0.0 } else { 1.0 }
      if is_repeated {
        @launch(faultsim.Envelope { ..original, is_duplicate: true })
      }
    }
  }
}

fn Auditor.launch(edit self, envelope: faultsim.Envelope<Order>) {
  expect @trace.messages[@sent_count] == envelope
  (from, to) = (envelope.from, envelope.to)
  @flights[@sent_count] = Flight {
    sent_at: @now,
    link: @links[from][to],
    was_cut: @is_cut[from][to],
  }

  @sent_count += 1
}

// Ends a message's flight, which can only happen once.
fn Auditor.land(edit self, message: MessageId) -> Flight {
  flight = @flights.swap_remove(message) else panic("message {message} wasn't in flight")
  link = flight.link
  longest = link.latency.longest + if link.stall > 0.0 { link.stall_time.longest } else { 0s }
  if not flight.was_cut {
    expect @now - flight.sent_at >= link.latency.shortest
    expect @now - flight.sent_at <= longest or link.keeps_order
  }

  flight
}

// A message reaches a node that's running.
fn Auditor.arrive(edit self, message: MessageId) {
  flight = @land(message)
  (from, to) = (@trace.messages[message].from, @trace.messages[message].to)
  expect not flight.was_cut and not @is_cut[from][to]
  expect flight.link.loss < 1.0 and @machines[to].memory is not none

  // On an ordered link, it has only overtaken messages that never arrive.
  for earlier, other in @flights {
    is_same_route = @trace.messages[earlier].from == from and @trace.messages[earlier].to == to
    if earlier < message and is_same_route and flight.link.keeps_order and other.link.keeps_order {
      expect other.was_cut or @trace.events.any(event => event.kind == :dropped(earlier, :lost))
    }
  }
}

fn Auditor.enqueue(edit self, message: MessageId) {
  @arrive(message)
  edit machine = @machines[@trace.messages[message].to]
  if machine.queue.is_empty() { machine.busy_since = @now }
  machine.queue.push(message)
  expect machine.queue.size <= machine.policy.capacity
}

fn Auditor.drop(edit self, message: MessageId, reason: DropReason) {
  (from, to) = (@trace.messages[message].from, @trace.messages[message].to)
  match reason {
    :lost => expect @land(message).link.loss > 0.0
    :partitioned => expect @land(message).was_cut or @is_cut[from][to]
    :node_down => expect not @land(message).was_cut and @machines[to].memory is none
    :queue_full => {
      @arrive(message)
      machine = @machines[to]
      expect machine.queue.size == machine.policy.capacity
        and machine.policy.overflow == :drop_newest
    }
  }
}

fn Auditor.handle(edit self, message: MessageId) {
  envelope = copy @trace.messages[message]
  edit machine = @machines[envelope.to]
  place = machine.queue.find(message) else panic("message {message} wasn't waiting")
  match machine.policy.discipline {
    :oldest_first => expect place == 0
    :newest_first => expect place == machine.queue.size - 1
    :random => {}
  }

  Delay { shortest, longest } = machine.policy.service_time
  expect shortest <= @now - machine.busy_since <= longest
  _ = machine.queue.remove(place)
  machine.busy_since = @now
  @obey(envelope.to, envelope.body)
}
