// Follows every held message through a storm, by looking at the nodes' tables after each tick, and
// checks it against the storm's model. Unlike a node, it never forgets and never restarts.
import ./address { NodeId }
import ./contacts { PacketId }
import ./messages { Message }
import ./node { Node }
import ./retries { Held, MessageId }
import ./storms { Link, Storm }

pub data Record {
  from: Int,
  to: Int,
  message: Message,
  // The link's settings at the first try.
  link: Link,
  tried_at: List<Int>,
  acted_at: Int? = none,
  released_at: Int? = none,
}

// Whether the latest copy could reach the end of the link at this tick.
pub fn Record.could_arrive(self, storm: Storm, now: Int) -> Bool {
  left = @tried_at[@tried_at.size - 1]
  storm.at(left).links[@from][@to] is some(link)
    and link.loss < 100
    and left + link.delay <= now <= left + link.delay + link.jitter
}

pub type Ledger {
  pub readonly records: Map<MessageId, Record> = Map(),
  pub readonly most_held: Int = 0,
  by_packet: Map<PacketId, List<MessageId>> = Map(),
  // What the senders held, and the receivers remembered, after the last tick.
  held: Set<MessageId> = Set(),
  remembered: Map<MessageId, Int> = Map(),
}

pub fn Ledger.new() -> Ledger { Ledger {} }

pub fn Ledger.hops_of(self, packet: PacketId) -> List<Record> {
  ids = @by_packet.get(packet) else return []
  ids.map(id => @records[id])
}

pub fn Ledger.step(edit self, storm: Storm, nodes: [Node?], now: Int) {
  earlier = replace(edit @remembered, Map())
  for id in @held.keys() { @follow(id, storm, nodes, now) }

  for index, slot in nodes {
    some(node) = slot else continue
    @most_held = max(@most_held, node.retries.held.size)
    for id, held in node.retries.held {
      if not @held.has(id) { @note_first_try(id, index, held, storm, now) }
    }

    for id, until in node.receipts.kept_until {
      @remembered[id] = until
      if earlier.get(id) == until { continue }

      // The node has just acted on this message, which nobody may have done before.
      edit record = @records[id]
      expect record.acted_at is none and record.to == index and record.could_arrive(storm, now)
      record.acted_at = now
    }
  }
}

fn Ledger.note_first_try(
  edit self,
  id: MessageId,
  from: Int,
  held: Held<Message>,
  storm: Storm,
  now: Int,
) {
  to = Int(held.to)
  link = storm.last_settings(now, from, to) else panic("they were never linked")
  expect link.retries > 0 and not @records.has(id)
  @records[id] = Record { from, to, message: held.message, link, tried_at: [now] }
  @held.add(id)
  if held.message is :packet(sent) and sent.body is :traffic(packet, _) {
    @by_packet.get_or_insert(packet, []).push(id)
  }
}

fn Ledger.follow(edit self, id: MessageId, storm: Storm, nodes: [Node?], now: Int) {
  edit record = @records[id]
  first = record.link
  is_due = record.tried_at.last() == now - 2 * (first.delay + first.jitter)
  may_repeat = record.tried_at.size <= first.retries
    and nodes[record.from] is some(sender)
    and sender.tree.neighbors.has(NodeId(record.to))
    and storm.last_settings(now, record.from, record.to) is some(link)
    and (link.delay, link.jitter) == (first.delay, first.jitter)
  has_crashed = storm.at(now).wiped.has(record.from)
  must_go = has_crashed or (is_due and not may_repeat)

  if nodes[record.from] is some(node) and node.retries.held.get(id) is some(held) {
    if is_due { record.tried_at.push(now) }
    expect not must_go and held.repeats == record.tried_at.size - 1
    expect Int(held.to) == record.to and held.message == record.message
  } else {
    could_be_acknowledged =
      record.acted_at is not none and storm.at(now).is_linked(record.from, record.to)
    expect must_go or could_be_acknowledged
    record.released_at = now
    @held.swap_remove(id)
  }
}
