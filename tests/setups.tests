import faultsim { Fault, Link, NodeId, QueuePolicy, Setup, UnknownNode }
import ./puppets { handle, play, recover, setup, with_faults }

// A fault for each place where one can name a node. Any other node that it names is node 0.
fn faults_naming(id: NodeId) -> List<Fault> {
  troubles: List<faultsim.Trouble> = [
    :crash(id),
    :partition([id]),
    :partition([0, id]),
    :drift_clock(id, 1),
  ]
  episodes = troubles.map(trouble => faultsim.Episode { trouble, length: 1s })
  episodes.map(Fault.begin) + episodes.map(Fault.end) + [
    :crash(id),
    :restart(id),
    :partition([id]),
    :partition([0, id]),
    :cut(id, 0),
    :cut(0, id),
    :set_link(id, 0, Link {}),
    :set_link(0, id, Link {}),
    :jump_clock(id, 1s),
    :drift_clock(id, 1),
  ]
}

test "a fault that names an unknown node is refused, even if it's past the time limit" {
  id = each(-1, 1)
  system = with_faults(setup([[]]), [(0s, :heal), (2h, each(faults_naming(id)))])
  expect play(system) fails UnknownNode { id }
}

test "a queue for an unknown node is refused" {
  id = each(-1, 1)
  queues = Map.of_pairs([(0, QueuePolicy {}), (id, QueuePolicy {})])
  expect play(Setup { ..setup([[]]), queues }) fails UnknownNode { id }
}

test "a fault can name the first node or the last" {
  fault = each(faults_naming(each(0, 2)))
  expect play(with_faults(setup([[], [], []]), [(1s, fault)])).trace.outcome == :idle
}

test "a replay refuses a trace whose setup names an unknown node" {
  var trace = play(setup([[]])).trace
  trace.setup.plan(0s, each(faults_naming(1)))
  expect faultsim.replay(trace, handle, recover, _ => none) fails UnknownNode { id: 1 }
}
