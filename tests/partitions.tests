import faultsim { Fault }
import ./puppets { Order, diary, play, setup, with_faults }

// Each of four nodes greets every other at time 0. Returns who each of them heard from.
fn heard(faults: [(Duration, Fault)]) -> List<Text> {
  ids = [0, 1, 2, 3]
  scripts = ids.map(from => ids.filter(to => to != from).map(to => Order.send(to, :say("{from}"))))
  report = play(with_faults(setup(scripts), faults))
  ids.map(id => diary(report, id).map(line => copy line[..1]).join(""))
}

const everyone: List<Text> = ["123", "023", "013", "012"]
const halves: List<Text> = ["1", "0", "3", "2"]

test "a partition stops messages between its sides, and no others" {
  expect heard([]) == everyone
  expect heard([(0s, :partition([0, 1]))]) == halves
}

test "partitions add up" {
  expect heard([(0s, :partition([0, 1])), (0s, :partition([0]))]) == ["", "", "3", "2"]
}

test "a partition with nobody on one side cuts nothing" {
  expect heard([(0s, :partition([])), (0s, :partition([3, 2, 1, 0, 0]))]) == everyone
}

test "a cut works in one direction" {
  expect heard([(0s, :cut(0, 1))]) == ["123", "23", "013", "012"]
}

test "healing undoes every partition and cut" {
  expect heard([(0s, :partition([0, 1])), (0s, :cut(0, 1)), (0s, :heal)]) == everyone
}

test "a message is dropped if its link is cut as it leaves or as it arrives" {
  expect heard([(0s, :partition([0, 1])), (1ms, :heal)]) == halves
  expect heard([(10ms, :partition([0, 1]))]) == halves
}

test "a message that's in flight for all of a partition still arrives" {
  expect heard([(1ms, :partition([0, 1])), (9ms, :heal)]) == everyone
}

test "a message is dropped at once if it leaves on a cut link, or else when it would have arrived" {
  (cut_at, dropped_at) = each((0s, 0s), (1us, 10ms))
  system = with_faults(setup([[:send(1, :say("a"))], []]), [
    (cut_at, each(Fault.cut(0, 1), :partition([1]))),
  ])
  expect play(system).trace.events.last()
    == faultsim.Event<Text> { at: dropped_at, kind: :dropped(0, :partitioned) }
}

test "a node's messages to itself pass any partition, but not a cut of their own link" {
  system = setup([[:send(0, :say("a"))], []])
  expect diary(play(with_faults(system, [(0s, :partition([0]))])), 0) == ["a at 10ms"]
  expect diary(play(with_faults(system, [(0s, :cut(0, 0))])), 0).is_empty()
}
