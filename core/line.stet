// Messages in the order that they came. Unlike a plain Deque, it's quick to remove any of them.

import ./trace { MessageId }

// A removal steps over blocks, and then closes a gap in one. With this size, both take a few
// hundred steps in a line of a million.
const block_size = 1024

type Block = Deque<MessageId>

// A line that has never been longer than a block uses only `newest`.
internal type Line {
  internal readonly size: Size = 0,
  older: Deque<Block> = Deque(),
  newest: Block = Deque(),
}
  claim @size == @items().size

internal spec fn Line.items(self) -> [MessageId] { joined(@older.items()) + @newest.items() }

spec fn joined(blocks: [Block]) -> [MessageId] { blocks.flat_map(block => block.items()) }

internal fn Line.new() -> Line {
  claim result.size == 0

  Line {}
}

internal fn Line.push(edit self, message: MessageId) {
  claim @items() == (old self).items() + [message]

  if @newest.size == block_size { @older.push_back(replace(edit @newest, Deque())) }
  @newest.push_back(message)
  @size += 1
}

internal fn Line.remove(edit self, position: Int) -> MessageId {
  require 0 <= position < @size
  claim result == (old self).items()[position]
  claim @items() == (old self).items().without(position)

  // This keeps the end of the line as quick to reach as its start.
  if @newest.is_empty() and @older.pop_back() is some(block) { @newest = block }

  older_count = @size - @newest.size
  @size -= 1
  if position < older_count {
    remove_from(edit @older, position)
  } else {
    @newest.remove(position - older_count)
  }
}

fn remove_from(edit blocks: Deque<Block>, position: Int) -> MessageId {
  spec before = joined((old blocks).items())

  proved require 0 <= position < joined(blocks.items()).size
  claim result == before[position] and joined(blocks.items()) == before.without(position)

  var at = 0, place = position
  while place >= blocks[at].size {
    invariant position == joined(blocks.items()[..at]).size + place

    place -= blocks[at].size
    at += 1
  }

  spec ahead = blocks.items()[..at]
  spec behind = blocks.items()[at + 1..]
  spec block = blocks[at].items()
  proof joined_around(blocks.items(), at)
  prove before.without(position) == joined(ahead) + block.without(place) + joined(behind)

  message = blocks[at].remove(place)
  prove identical(blocks.items()[..at], ahead) and identical(blocks.items()[at + 1..], behind)
  proof joined_around(blocks.items(), at)
  if blocks[at].is_empty() { blocks.remove(at) }

  message
}

proof fn joined_around(blocks: [Block], at: Int) {
  require 0 <= at < blocks.size
  claim joined(blocks) == joined(blocks[..at]) + blocks[at].items() + joined(blocks[at + 1..])
}

internal fn Line.into_list(take self) -> List<MessageId> {
  claim result == (old self).items()

  var messages = List<MessageId>()
  for block in take @older.into_list() { messages.append(block.into_list()) }
  messages + @newest.into_list()
}
