// The nodes and all that connects them. It decides what each job on the agenda does.

import ./agenda { Agenda }
import ./choice { Chooser }
import ./drifts { Drifts }
import ./fault { Episode, Fault }
import ./handler { NodeId }
import ./local_clock { Drift }
import ./network { Network, Route }
import ./node { Alarm, Effects, Node, React, Start, Ticket }
import ./ongoing { Ongoing }
import ./outages { Cause, Outages }
import ./partitions { Partitions }
import ./setup { Setup }
import ./trace { DropReason, Envelope, EventKind, MessageId }

internal type Job<T: Owned> =
  | boot(NodeId)
  | arrive(MessageId)
  | drop(MessageId, DropReason)
  | serve(node: NodeId, crash_count: Size)
  | inject(Box<Fault>)
  | fire(NodeId, T, Ticket)

internal type Cluster<D: Owned + Copy, V: Owned, M: Owned + Copy, T: Owned + Copy + Key> {
  internal agenda: Agenda<Job<T>>,
  internal nodes: List<Node<D, V, T>>,
  internal messages: List<Envelope<M>> = [],
  network: Network,
  partitions: Partitions = Partitions.new(),
  outages: Outages = Outages.new(),
  drifts: Map<NodeId, Drifts> = Map(),
  ongoing: Ongoing = Ongoing.new(),
  // How many jobs were left on the agenda when it was last swept.
  swept_size: Size = 0,
}

// What a job did. If it ran one of the user's handlers, `reaction` has what the node asked for, or
// has none for that if the handler panicked.
internal data Done<M: Owned, T: Owned> {
  kind: EventKind<T>,
  reaction: (NodeId, Effects<M, T>?)? = none,
}

// Whether the only node whose state has changed is one that the job crashed, or whose handler
// returned.
spec fn Done.accounts_for<M, T: Copy + Key, D: Owned + Copy, V: Owned>(
  self,
  before: [Node<D, V, T>],
  after: [Node<D, V, T>],
) -> Bool {
  after.size == before.size and every id, node in after {
    node.has_state_of(before[id])
      or (@reaction is some((actor, some(_))) and actor == id)
      or (@kind is :crashed(crashed, _) and crashed == id)
  }
}

// Whether a list has only been added to, at its end.
internal spec fn extends<Item: Exact>(later: [Item], earlier: [Item]) -> Bool {
  earlier.size <= later.size and every i, item in earlier { identical(later[i], item) }
}

internal fn Cluster.new(setup: Setup<D>) -> Cluster<D, V, M, T> {
  var agenda = Agenda<Job<T>>.new(), nodes = List<Node<D, V, T>>()

  // These are scheduled first, so that each comes before whatever else happens at its time.
  for planned in setup.faults { agenda.schedule(planned.at, :inject(Box.of(planned.fault))) }

  for id, durable in setup.nodes {
    nodes.push(Node.new(id, durable, setup.queues.get(id) else setup.queue))
    agenda.schedule(0s, :boot(id))
  }

  Cluster { agenda, nodes, network: Network.new(setup.link) }
}

// Takes the next job that hasn't been called off.
internal fn Cluster.next_job(edit self) -> Job<T>? {
  claim @agenda.now >= old @agenda.now

  // Jobs that were called off would pile up until they were due. Sweeping them out whenever the
  // agenda has doubled costs little for each.
  if @agenda.size() > 2 * @swept_size {
    @agenda.retain(job => is_wanted(job, @nodes))
    @swept_size = @agenda.size()
  }

  loop {
    job = try @agenda.next()
    if is_wanted(job, @nodes) { return job }
  }
}

// Once a job isn't wanted, it never is again.
fn is_wanted<D: Owned + Copy, V: Owned, T: Owned + Copy + Key>(
  job: Job<T>,
  nodes: [Node<D, V, T>],
) -> Bool {
  match job {
    :arrive(_) | :drop(_, _) | :inject(_) => true
    // A fault at time 0 may already have crashed or started the node.
    :boot(id) => nodes[id].crash_count == 0 and not nodes[id].is_up()
    :serve(id, crash_count) => nodes[id].crash_count == crash_count
    :fire(id, timer, ticket) => nodes[id].awaits_timer(timer, ticket)
  }
}

internal fn Cluster.perform<D, V, M, T, E>(
  edit self,
  job: Job<T>,
  choose: Chooser,
  react: React<D, V, M, T, E>,
  start: Start<D, V, M, T, E>,
) -> Done<M, T> {
  // A crash erases the volatile state of the node that it names, and keeps the durable one.
  claim if job is :inject(fault)
      and fault is (:crash(id) | :begin(Episode { trouble: :crash(id), .. })) {
    succeeds
      and result.kind is :crashed(crashed, _)
      and crashed == id
      and result.reaction is none
      and @nodes[id].volatile is none
      and identical(@nodes[id].durable, old @nodes[id].durable)
  }

  // Apart from that, a node's state only changes when its own handler runs.
  claim @nodes.size == old @nodes.size
  claim if succeeds { result.accounts_for(old @nodes, @nodes) }

  // No message gets into a queue across a cut, or while its node is down.
  claim if succeeds and result.kind is (:queued(message) | :displaced(message, _)) {
    Envelope { from, to, .. } = @messages[message]
    not @partitions.blocks(Route { from, to }) and @nodes[to].volatile is not none
  }

  now = @agenda.now
  match job {
    :boot(id) => @start(id, start)
    :inject(fault) => @inject(fault, start)
    :arrive(message) => Done { kind: @arrive(message, choose) }
    :drop(message, reason) => Done { kind: :dropped(message, reason) }
    :serve(id, _) => {
      message = @nodes[id].next_message(choose)
      if @nodes[id].queue_size() > 0 { @schedule_service(id, choose) }
      Envelope { from, body, .. } = @messages[message]
      effects = react(edit @nodes[id], now, :message(from, body))
      Done { kind: :handled(message), reaction: (id, effects) }
    }
    :fire(id, timer, _) => {
      @nodes[id].clear_timer(timer)
      effects = react(edit @nodes[id], now, :timer(timer))
      Done { kind: :fired(id, timer), reaction: (id, effects) }
    }
  }
}

fn Cluster.start<D, V, M, T, E>(edit self, id: NodeId, start: Start<D, V, M, T, E>) -> Done<M, T> {
  if @nodes[id].is_up() { return Done { kind: :already_up(id) } }
  Done { kind: :started(id), reaction: (id, start(edit @nodes[id], @agenda.now)) }
}

fn Cluster.inject<D, V, M, T, E>(
  edit self,
  fault: Fault,
  start: Start<D, V, M, T, E>,
) -> Done<M, T> {
  claim if succeeds { result.accounts_for(old @nodes, @nodes) }
  claim if succeeds { result.kind is not (:queued(_) | :displaced(_, _)) }

  match fault {
    :crash(id) => return @crash(id, :plain_crash)
    :restart(id) => {
      @outages.end_all(id)
      return @start(id, start)
    }
    :partition(side) => @partitions.split(side)
    :cut(from, to) => @partitions.cut(Route { from, to })
    :heal => @partitions.heal()
    :set_link(from, to, link) => @network.set_link(Route { from, to }, link)
    :set_every_link(link) => @network.set_every_link(link)
    :jump_clock(id, by) => @nodes[id].jump_clock(by)
    :drift_clock(id, drift) => {
      @drifts[id] = Drifts.new(drift)
      return @drift_clock(id, drift)
    }
    :begin(episode) => return @begin(episode)
    :end(episode) => if @end(episode, start) is some(done) { return done }
  }

  Done { kind: :fault(Box.of(fault)) }
}

// An episode's beginning is recorded as the plain fault that it acts like.
fn Cluster.begin(edit self, episode: Episode) -> Done<M, T> {
  number = @ongoing.begin(episode)
  match episode.trouble {
    :crash(id) => @crash(id, :episode(number))
    :partition(side) => {
      @partitions.begin(number, side)
      Done { kind: :fault(Box.of(:partition(side))) }
    }
    :drift_clock(id, drift) => {
      @drifts.get_or_insert_by(id, () => Drifts.new()).begin(number, drift)
      @drift_clock(id, drift)
    }
  }
}

// So is its end, if it acts like a restart, a heal or a change of drift. Otherwise this returns
// none.
fn Cluster.end<D, V, M, T, E>(
  edit self,
  episode: Episode,
  start: Start<D, V, M, T, E>,
) -> Done<M, T>? {
  number = try @ongoing.end(episode)
  match episode.trouble {
    :crash(id) => if @outages.end(id, number) { return @start(id, start) }
    :partition(side) => if @partitions.end(number, side) {
      return Done { kind: :fault(Box.of(:heal)) }
    }
    :drift_clock(id, _) => if @drifts[id].end(number) is some(drift) {
      return @drift_clock(id, drift)
    }
  }

  none
}

fn Cluster.crash(edit self, id: NodeId, cause: Cause) -> Done<M, T> {
  @outages.begin(id, cause)
  Done { kind: :crashed(id, @nodes[id].crash()) }
}

fn Cluster.drift_clock(edit self, id: NodeId, drift: Drift) -> Done<M, T> {
  claim result.kind is :fault(_) and result.reaction is none
  claim result.accounts_for(old @nodes, @nodes)

  for alarm in @nodes[id].drift_clock(@agenda.now, drift) { @schedule_alarm(id, alarm) }
  Done { kind: :fault(Box.of(:drift_clock(id, drift))) }
}

fn Cluster.arrive(edit self, message: MessageId, choose: Chooser) -> EventKind<T> {
  spec envelope = old @messages[message]

  // Nothing reaches a node across a cut, or while it's down.
  claim if (old @partitions).blocks(envelope.route()) or not (old @nodes[envelope.to]).is_up() {
    result is :dropped(_, _) and identical(self, old self)
  }

  to = @messages[message].to
  if @partitions.blocks(@messages[message].route()) { return :dropped(message, :partitioned) }
  if not @nodes[to].is_up() { return :dropped(message, :node_down) }

  if @nodes[to].queue_size() == 0 { @schedule_service(to, choose) }
  dropped = @nodes[to].admit(message) else return :queued(message)
  if dropped == message { :dropped(message, :queue_full) } else { :displaced(message, dropped) }
}

// A node has one of these jobs on the agenda whenever its queue isn't empty.
fn Cluster.schedule_service(edit self, id: NodeId, choose: Chooser) {
  @agenda.schedule(@nodes[id].service_time(choose), :serve(id, @nodes[id].crash_count))
}

// Does what a node asked for in the event at position `cause`.
internal fn Cluster.carry_out(
  edit self,
  id: NodeId,
  take effects: Effects<M, T>,
  cause: Size,
  choose: Chooser,
) {
  // Every message that the node sent is recorded, under its name.
  claim every outgoing in old effects.messages {
    any sent in @messages {
      identical(sent, Envelope { from: id, to: outgoing.to, body: outgoing.body, sent_by: cause })
    }
  }

  // Two that are alike are both sent.
  claim Cluster.send.calls.size == old effects.messages.size

  claim extends(@messages, old @messages)
  claim @nodes.size == old @nodes.size
  claim every other, node in @nodes { node.has_state_of((old @nodes)[other]) }

  for outgoing in take effects.messages {
    @send(Envelope { from: id, to: outgoing.to, body: outgoing.body, sent_by: cause }, choose)
  }

  for change in effects.timers {
    match change {
      :set(timer, delay) => {
        length = choice.duration(:timer(id), delay, choose)
        @schedule_alarm(id, @nodes[id].set_timer(@agenda.now, timer, length))
      }
      :cancel(timer) => @nodes[id].clear_timer(timer)
    }
  }
}

fn Cluster.schedule_alarm(edit self, id: NodeId, take alarm: Alarm<T>) {
  @agenda.schedule(alarm.wait, :fire(id, alarm.timer, alarm.ticket))
}

fn Cluster.send(edit self, take envelope: Envelope<M>, choose: Chooser) {
  claim extends(@messages, old @messages + [old envelope])

  // No message is recorded without being launched.
  claim Cluster.launch.calls.size == @messages.size - old @messages.size

  route = envelope.route()
  if choice.happens(:duplication(route), @network.link(route).duplication, choose) {
    @launch(envelope, choose)
    @launch(Envelope { ..envelope, is_duplicate: true }, choose)
  } else {
    @launch(envelope, choose)
  }
}

fn Cluster.launch(edit self, take envelope: Envelope<M>, choose: Chooser) {
  spec is_cut = (old @partitions).blocks(Route { from: old envelope.from, to: old envelope.to })

  // Each message gets one job, which delivers it or says why not. If its link is cut, that's at
  // once.
  claim Agenda<Job<T>>.schedule.calls.size == 1
  claim before Agenda<Job<T>>.schedule(_, delay, job) {
    if is_cut {
      delay == 0s and job is :drop(id, :partitioned) and id == old @messages.size
    } else {
      last Network.launch(_, route, _) returned flight
        and route == Route { from: old envelope.from, to: old envelope.to }
        and delay == flight.length
        and job
          == if flight.is_lost {
            :drop(old @messages.size, :lost)
          } else {
            :arrive(old @messages.size)
          }
    }
  }

  message = @messages.size
  route = envelope.route()
  @messages.push(envelope)
  if @partitions.blocks(route) { return @agenda.schedule(0s, :drop(message, :partitioned)) }

  flight = @network.launch(route, @agenda.now, choose)
  job: Job<T> = if flight.is_lost { :drop(message, :lost) } else { :arrive(message) }
  @agenda.schedule(flight.length, job)
}
