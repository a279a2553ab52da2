// How a node gets a message across a link with retries: it holds the message, and repeats it until
// the neighbor acknowledges it.
import ./address { NodeId }
import ./ticks { Tick }
import ./tree { Neighbor }

// What a node knows of one of its links.
pub data Settings { delay: Size, jitter: Size, retries: Size }

// No two messages share an id. A sender's numbers begin again when it restarts, but `started_at`
// tells those apart.
pub data MessageId { sender: NodeId, started_at: Tick, number: Int }

// What each copy of a held message carries.
pub data Label {
  id: MessageId,
  is_repeat: Bool = false,
  // The stamp of the receiver's latest advert that the sender had at the first try.
  advert_stamp: Tick,
  // No copy arrives more than this many ticks after another.
  span: Int,
}

pub data Held<M> {
  to: NodeId,
  message: M,
  label: Label,
  // These are as of the first try.
  settings: Settings,
  repeats: Size = 0,
  due: Int,
}

// What the node has to do with a message whose wait is over.
pub type Task<M> = repeat(to: NodeId, M, Label) | abandon(M, Label)

pub type Retries<M> {
  owner: NodeId,
  started_at: Tick,
  // The links that have had retries since this node started.
  links: Map<NodeId, Settings> = Map(),
  next_number: Int = 0,
  pub readonly held: Map<MessageId, Held<M>> = Map(),
  // The messages whose wait ends at each tick, including any that have since been acknowledged.
  by_due: Map<Int, List<MessageId>> = Map(),
}

// This is long enough for a copy and its acknowledgment, so one copy at most is ever on the link.
fn Settings.wait(self) -> Int { 2 * (@delay + @jitter) }

pub fn Retries.new(owner: NodeId, now: Tick) -> Retries<M> { Retries { owner, started_at: now } }

pub fn Retries.is_empty(self) -> Bool { @held.is_empty() and @by_due.is_empty() }

// Nothing removes a link, since a node can't see a cut.
pub fn Retries.set_link(edit self, neighbor: NodeId, settings: Settings) {
  if settings.retries > 0 or @links.has(neighbor) { @links[neighbor] = settings }
}

// Holds a message if its link has retries, and returns the label for its first try.
pub fn Retries.hold<M: Copy + Owned>(
  edit self,
  to: NodeId,
  message: M,
  advert_stamp: Tick,
  now: Tick,
) -> Label? {
  settings = try @links.get(to)
  if settings.retries == 0 { return none }

  id = MessageId { sender: @owner, started_at: @started_at, number: @next_number }
  @next_number += 1
  label = Label { id, advert_stamp, span: settings.retries * settings.wait() + settings.jitter }
  due = now + settings.wait()
  @held[id] = Held { to, message, label, settings, due }
  @by_due.get_or_insert(due, []).push(id)
  label
}

pub fn Retries.settle(edit self, id: MessageId) { _ = @held.swap_remove(id) }

// Returns what's due at this tick, oldest message first. No tick may be skipped.
pub fn Retries.tick<M: Copy + Owned>(
  edit self,
  neighbors: Map<NodeId, Neighbor>,
  now: Tick,
) -> List<Task<M>> {
  due = @by_due.swap_remove(now) else return []
  var tasks = List<Task<M>>()
  for id in due.sorted_by(each => each.number) {
    edit held = @held.get(id) else continue
    if neighbors.has(held.to) and held.can_repeat_on(@links[held.to]) {
      held.repeats += 1
      held.due = now + held.settings.wait()
      @by_due.get_or_insert(held.due, []).push(id)
      tasks.push(:repeat(held.to, held.message, Label { ..held.label, is_repeat: true }))
    } else {
      tasks.push(:abandon(held.message, held.label))
      @held.swap_remove(id)
    }
  }

  tasks
}

// With another delay or jitter, a repeat could arrive after the receiver has forgotten the message.
fn Held.can_repeat_on(self, link: Settings) -> Bool {
  @repeats < @settings.retries and link.delay == @settings.delay and link.jitter == @settings.jitter
}
