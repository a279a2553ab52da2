// How a node tells the first copy of a held message from the others, so that it never acts twice.
import ./retries { Label, MessageId }
import ./ticks { Tick }

pub type Verdict =
  | first      // Acknowledge it, and act on it.
  | duplicate  // Acknowledge it, and discard it.
  | unsure     // It may have been handled before a restart. Discard it, unacknowledged.

// A message is remembered by time alone. Its copies may still come after its sender has been
// forgotten, has restarted, or has sent later ones.
pub type Receipts {
  started_at: Tick,
  // The messages that were acted on, each with the last tick at which a copy could arrive.
  pub readonly kept_until: Map<MessageId, Int> = Map(),
  by_expiry: Map<Int, List<MessageId>> = Map(),
}

pub fn Receipts.new(now: Tick) -> Receipts { Receipts { started_at: now } }

pub fn Receipts.is_empty(self) -> Bool { @kept_until.is_empty() and @by_expiry.is_empty() }

pub fn Receipts.admit(edit self, label: Label, now: Tick) -> Verdict {
  if label.is_repeat and label.advert_stamp < @started_at { return :unsure }
  if @kept_until.has(label.id) { return :duplicate }

  @kept_until[label.id] = now + label.span
  @by_expiry.get_or_insert(now + label.span, []).push(label.id)
  :first
}

// This is called at every tick, after that tick's copies have arrived.
pub fn Receipts.tick(edit self, now: Tick) {
  expired = @by_expiry.swap_remove(now) else return
  for id in expired { @kept_until.swap_remove(id) }
}
