// Holds this version to what was recorded by one whose episodes were made of plain faults. Don't
// record these again, since users still have traces and seeds from then.

import codec
import faultsim { Context, Delay, Episodes, Outcome, Setup }
import random
import sha256
import ./saving { read_back }

type State = faultsim.State<Int, Int>
type Input = faultsim.Input<Int, Int>
type Reaction = faultsim.Reaction<Int, Int, Int, Int>
type Trace = faultsim.Trace<Int, Int, Int>

fn recover(_context: Context, take count: Int) -> Reaction {
  var next = Reaction { state: State { durable: count, volatile: 0 } }
  next.set_timer(0, 10ms)
  next
}

// Every 10ms, each of the two nodes tells the other what its clock reads.
fn handle(context: Context, take state: State, input: Input) -> Reaction {
  var next = Reaction { state }
  if input is :timer(_) {
    next.send(1 - context.id, context.clock.micros())
    next.set_timer(0, 10ms)
  }

  next
}

fn from_hex(lines: Str) -> List<u8> {
  codec.from_hex(lines.replace("\n", "")) else panic("it isn't hex")
}

// A run with crashes, partitions and drifts, in which episodes from 12ms to 13ms ended others that
// were planned from 5ms to 45ms.
const saved_trace = """
  857107b6454a5008815cf1eb07e610f58def0430129de8b147cc4d9561214aedb98ab4fdddd0b1a53a8cdb3c8dd12672
  d84b11bdeea6e8d7e7f13f0cf5f1c83be21531caeea805610ab815ca18646fdfa2010000051910270100000d19204e00
  01000e19d859010000131930750001001619e880010000181919409c000100181c19f8a701000018221950c387b20b56
  24674cbea0ecbf14c18efe8635033f6ea2712e9c17b63df700e20000000000000000821827bb4b19e803191027e20000
  000000000000821827bb4b1aa086011a40420fe200000000000000001a40420f84373e794291a5efe3c050b2c038c219
  e803821827bb4b0000601950c3420000ac02ad42784c198813c1954f0119c8afc170ef01198813c1008d410119c8afc0
  3262198813c243f800193a5219c8afc243f8000019e02ec1954f0119c832c170ef0119e02ec1008d410119c832c03262
  19e02ec243f8001a11720119c832c243f80000c0ecbfb82302503bad42c1c7db0000c1c7db0100c257770140198813c1
  784cc1008d4101198813c1784cc243f800193a52198813c2d39f000019a926c25d8800c0c72a19a926c25777014019e0
  2ec1784cc1008d410119e02ec1784cc243f8001a11720119e02ec1c7db0119c832c1784cc0326219c832c1784cc243f8
  000019c832c2d39f0000192e4dc2d39f010019d859c1645a0119055dc1385b0119055dc1645a0219466ac1385b021946
  6ac2d39f0000193e74c1645a0319c17bc1385b0319c17bc2d39f010019e880c1645a04196889c1385b04196889c2d39f
  0000194e9bc1645a051937a4c1385b051937a4c2d39f010019f8a7c1ed040119c8afc1784cc0326219c8afc1784cc243
  f8000019c8afc1645a061998bec1385b061998bec2d39f0000195ec2
  """

test "a trace that an earlier version saved replays exactly, though its episodes overlapped" {
  trace = read_back<Trace>(from_hex(saved_trace))
  expect trace.events.size == 35 and trace.outcome == :time_limit
  expect trace.events[10] == faultsim.Event<Int> { at: 13ms, kind: :started(1) }
  expect faultsim.replay(trace, handle, recover, _ => none).trace == trace
  expect faultsim.replay_catching(trace, handle, recover, _ => none).trace == trace
}

test "each outcome that an earlier version saved reads as it did" {
  outcomes: List<Outcome> = [
    :violated("a"),
    :unknown_recipient(1, 2),
    :event_limit,
    :time_limit,
    :idle,
  ]
  expect read_back<List<Outcome>>(from_hex("65c1c1564161c23ae30102c05624c0ecbfc0920c")) == outcomes
}

// A digest of many runs' timelines, each with one plan of every kind, so that none overlap.
fn digest_of_schedules() -> Text {
  trouble = Episodes {
    gap: Delay.between(0s, 20ms),
    length: Delay.between(1us, 30ms),
    until: 150ms,
  }

  timelines = List.filled_by(100, seed => {
    var rng = random.new(seed)
    faults = trouble.crashes([0, 1], () => rng.next())
      + trouble.partitions([0, 1], () => rng.next())
      + trouble.clock_jumps([0, 1], Delay.between(0s, 1s), () => rng.next())
      + trouble.clock_drifts([0, 1], 100_000, () => rng.next())
    setup = Setup<Int> { nodes: [0, 0], time_limit: 200ms, faults }
    faultsim.run(setup, () => rng.next(), handle, recover, _ => none).trace.timeline()
  })

  codec.hex(sha256.sha256(timelines.join("\n")))
}

test "where nothing overlaps, the same random numbers give the schedule that they used to" {
  expect digest_of_schedules() == "7ec45c0a58590734b5bfa8899db61d06ed2da67b248037b69448550cc666f62f"
}
