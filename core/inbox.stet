// The bounded queue in which a node's messages wait to be handled.

import ./draw { Delay, Supply }
import ./line { Line }
import ./trace { MessageId }

pub type Capacity = Int where it >= 1

// Which message is dropped when one arrives at a full queue.
pub type Overflow = drop_newest | drop_oldest

// Which of the waiting messages is handled next.
pub type Discipline = oldest_first | newest_first | random

pub data QueuePolicy {
  capacity: Capacity = 1000,
  overflow: Overflow = :drop_newest,
  discipline: Discipline = :oldest_first,
  // While any messages are waiting, the node handles one each time that this has passed.
  service_time: Delay = Delay.exactly(0s),
}

internal type Inbox { internal readonly policy: QueuePolicy, waiting: Line = Line.new() }
  claim @waiting.size <= @policy.capacity

internal fn Inbox.new(policy: QueuePolicy) -> Inbox { Inbox { policy } }

internal fn Inbox.size(self) -> Size { @waiting.size }

// Adds a message. If there wasn't room, returns the one that was dropped, which may be the same.
internal fn Inbox.admit(edit self, message: MessageId) -> MessageId? {
  spec before = (old @waiting).items()

  claim if before.size < @policy.capacity {
    result is none and @waiting.items() == before + [message]
  } else if @policy.overflow is :drop_newest {
    result == message and @waiting.items() == before
  } else {
    result == before[0] and @waiting.items() == before[1..] + [message]
  }

  if @waiting.size < @policy.capacity {
    @waiting.push(message)
    return none
  }

  match @policy.overflow {
    :drop_newest => message
    :drop_oldest => {
      oldest = @waiting.remove(0)
      @waiting.push(message)
      oldest
    }
  }
}

internal fn Inbox.remove_next(edit self, random: Supply) -> MessageId {
  spec before = (old @waiting).items()

  require @waiting.size > 0
  claim is_permutation(@waiting.items() + [result], before)
  claim if @policy.discipline is :oldest_first { [result] + @waiting.items() == before }
  claim if @policy.discipline is :newest_first { @waiting.items() + [result] == before }

  @waiting.remove(match @policy.discipline {
    :oldest_first => 0
    :newest_first => @waiting.size - 1
    :random => draw.below(@waiting.size, random)
  })
}

// Empties the queue, and returns what was in it, oldest first.
internal fn Inbox.drain(edit self) -> List<MessageId> {
  claim result == (old @waiting).items() and @waiting.size == 0

  replace(edit @waiting, Line.new()).into_list()
}
