// How a node gets a message across a link with retries: it holds the message, and repeats it until
// the neighbor acknowledges it.
import ./address { NodeId }
import ./ticks { Period, Tick }
import ./tree { Neighbor }

pub type RetryCount = Int where 0 <= it <= 15

// What a node knows of one of its links. A message takes `delay` ticks and up to `jitter` more, and
// its sender may repeat it up to `retries` times.
pub data Settings { delay: Period = 1, jitter: Size = 0, retries: RetryCount = 0 }

// No two messages share an id. A sender's numbers begin again when it restarts, but `started_at`
// tells those apart.
pub data MessageId { sender: NodeId, started_at: Tick, number: Int }

// What each copy of a held message carries.
pub data Label {
  id: MessageId,
  is_repeat: Bool = false,
  // The stamp of the receiver's latest advert that the sender had at the first try.
  advert_stamp: Tick,
  // No copy arrives more than this many ticks after another.
  span: Int,
}

pub data Held<M> {
  to: NodeId,
  message: M,
  label: Label,
  // These are as of the first try.
  settings: Settings,
  repeats: Size = 0,
  due: Int,
}

// What the node has to do with a message whose wait is over.
pub type Task<M> = repeat(to: NodeId, M, Label) | abandon(M, Label)

pub type Retries<M> {
  owner: NodeId,
  started_at: Tick,
  // The links that have had retries since this node started.
  links: Map<NodeId, Settings> = Map(),
  next_number: Int = 0,
  pub readonly held: Map<MessageId, Held<M>> = Map(),
  // The messages whose wait ends at each tick, including any that have since been acknowledged.
  by_due: Map<Int, List<MessageId>> = Map(),
}
  // A node only holds what it has numbered since it started, and never repeats it too often.
  claim every id, held in @held {
    held.label.id == id
      and id.started_at == @started_at
      and id.number < @next_number
      and held.repeats <= held.settings.retries
      and @links.has(held.to)
  }

  // No held message is without a timer.
  claim every id, held in @held { @by_due.get(held.due) is some(ids) and ids.has(id) }

// This is long enough for a copy and its acknowledgment, so one copy at most is ever on the link.
fn Settings.wait(self) -> Int { 2 * (@delay + @jitter) }

fn Settings.span(self) -> Int { @retries * @wait() + @jitter }

// Whether the copy that leaves after `repeats` waits can arrive `after` ticks after the first try.
spec fn can_arrive(link: Settings, repeats: Int, after: Int) -> Bool {
  left = repeats * 2 * (link.delay + link.jitter)
  0 <= repeats <= link.retries and left + link.delay <= after <= left + link.delay + link.jitter
}

// No repeat overtakes the first try, or comes after its receiver has forgotten the message.
pub proof fn copies_arrive_in_order_within_the_span(
  link: Settings,
  earlier: Int,
  earlier_at: Int,
  later: Int,
  later_at: Int,
) {
  require earlier < later, can_arrive(link, earlier, earlier_at), can_arrive(link, later, later_at)
  claim earlier_at < later_at <= earlier_at + link.span()
}

pub fn Retries.new(owner: NodeId, now: Tick) -> Retries<M> {
  claim result.owner == owner and result.started_at == now

  Retries { owner, started_at: now }
}

pub fn Retries.is_empty(self) -> Bool { @held.is_empty() and @by_due.is_empty() }

// Nothing removes a link, since a node can't see a cut.
pub fn Retries.set_link(edit self, neighbor: NodeId, settings: Settings) {
  claim @links.get(neighbor) == settings or (settings.retries == 0 and not @links.has(neighbor))

  if settings.retries > 0 or @links.has(neighbor) { @links[neighbor] = settings }
}

// Holds a message if its link has retries, and returns the label for its first try.
pub fn Retries.hold<M: Copy + Owned>(
  edit self,
  to: NodeId,
  message: M,
  advert_stamp: Tick,
  now: Tick,
) -> Label? {
  claim (result is not none) == (@links.get(to) is some(link) and link.retries > 0)

  // The message gets an id that's new, and is held just as it was given.
  claim if result is some(given) {
    given.id == MessageId { sender: @owner, started_at: @started_at, number: old @next_number }
      and given.advert_stamp == advert_stamp
      and not given.is_repeat
      and given.span == @links[to].span()
      and @held.get(given.id) is some(held)
      and identical(held.message, message)
      and (held.to, held.label, held.settings) == (to, given, @links[to])
      and held.repeats == 0
      and held.due == now + 2 * (held.settings.delay + held.settings.jitter)
  }

  claim every other, held in old @held { identical(@held.get(other), held) }

  settings = try @links.get(to)
  if settings.retries == 0 { return none }

  id = MessageId { sender: @owner, started_at: @started_at, number: @next_number }
  @next_number += 1
  label = Label { id, advert_stamp, span: settings.span() }
  due = now + settings.wait()
  @held[id] = Held { to, message, label, settings, due }
  @by_due.get_or_insert(due, []).push(id)
  label
}

pub fn Retries.settle(edit self, id: MessageId) {
  // An acknowledgment settles its own message and no other, so one from before a restart does
  // nothing.
  claim not @held.has(id)
  claim every other, held in old @held {
    if other != id or id.started_at != @started_at { identical(@held.get(other), held) }
  }

  _ = @held.swap_remove(id)
}

// Returns what's due at this tick, oldest message first. No tick may be skipped.
pub fn Retries.tick<M: Copy + Owned>(
  edit self,
  neighbors: Map<NodeId, Neighbor>,
  now: Tick,
) -> List<Task<M>> {
  // Each message whose wait is over is repeated or abandoned, and the others are left alone.
  claim every id, held in old @held {
    if held.due == now {
      any task in result {
        is_retried(held, @links[held.to], neighbors, task, @held.get(id))
      }
    } else {
      identical(@held.get(id), held)
    }
  }

  // Nothing else is repeated.
  claim every task in result {
    if task is :repeat(_, _, label) {
      (old @held).get(label.id) is some(held)
        and held.due == now
        and is_retried(held, @links[held.to], neighbors, task, @held.get(label.id))
    }
  }

  due = @by_due.get(now) else return []
  var tasks = List<Task<M>>()
  oldest_first = due.sorted_by(each => each.number)
  for at, id in oldest_first {
    invariant identical(@links, old @links)
    invariant every other, held in @held {
      if held.due == now {
        oldest_first[at..].has(other) and identical((old @held).get(other), held)
      }
    }

    invariant every other, held in old @held {
      identical(@held.get(other), held)
        or (held.due == now and any task in tasks {
          is_retried(held, @links[held.to], neighbors, task, @held.get(other))
        })
    }

    invariant every task in tasks {
      if task is :repeat(_, _, label) {
        (old @held).get(label.id) is some(held)
          and held.due == now
          and is_retried(held, @links[held.to], neighbors, task, @held.get(label.id))
      }
    }

    if @held.get(id)?.due == now { tasks.push(@retry(id, neighbors)) }
  }

  @by_due.swap_remove(now)
  tasks
}

// What has to become of a message whose wait is over, where `later` is what's then held.
spec fn is_retried<M: Copy + Owned>(
  held: Held<M>,
  link: Settings,
  neighbors: Map<NodeId, Neighbor>,
  task: Task<M>,
  later: Held<M>?,
) -> Bool {
  first = held.settings
  must_abandon = held.repeats == first.retries
    or not neighbors.has(held.to)
    or (link.delay, link.jitter) != (first.delay, first.jitter)
  match task {
    :abandon(message, label) =>
      must_abandon and identical(message, held.message) and label == held.label and later is none
    :repeat(to, message, label) => not must_abandon
      and to == held.to
      and identical(message, held.message)
      and label == Label { ..held.label, is_repeat: true }
      and later is some(kept)
      and identical(kept, Held { ..held, repeats: kept.repeats, due: kept.due })
      and kept.repeats == held.repeats + 1
      and kept.due == held.due + 2 * (first.delay + first.jitter)
  }
}

fn Retries.retry<M: Copy + Owned>(
  edit self,
  id: MessageId,
  neighbors: Map<NodeId, Neighbor>,
) -> Task<M> {
  proved require @held.has(id)
  spec before = (old @held)[id]
  claim is_retried(before, @links[before.to], neighbors, result, @held.get(id))
  claim every other: MessageId {
    other == id or identical(@held.get(other), (old @held).get(other))
  }

  edit held = @held[id]
  if not neighbors.has(held.to) or not held.can_repeat_on(@links[held.to]) {
    task: Task<M> = :abandon(held.message, held.label)
    @held.swap_remove(id)
    return task
  }

  held.repeats += 1
  held.due += held.settings.wait()
  @by_due.get_or_insert(held.due, []).push(id)
  :repeat(held.to, held.message, Label { ..held.label, is_repeat: true })
}

// With another delay or jitter, a repeat could arrive after the receiver has forgotten the message.
fn Held.can_repeat_on(self, link: Settings) -> Bool {
  @repeats < @settings.retries and link.delay == @settings.delay and link.jitter == @settings.jitter
}
