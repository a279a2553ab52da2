// How a node tells the first copy of a held message from the others, so that it never acts twice.
import ./retries { Label, MessageId }
import ./ticks { Tick }

pub type Verdict =
  | first      // Acknowledge it, and act on it.
  | duplicate  // Acknowledge it, and discard it.
  | unsure     // It may have been handled before a restart. Discard it, unacknowledged.

// A message is remembered by time alone. Its copies may still come after its sender has been
// forgotten, has restarted, or has sent later ones.
pub type Receipts {
  started_at: Tick,
  // The messages that were acted on, each with the last tick at which a copy could arrive.
  pub readonly kept_until: Map<MessageId, Int> = Map(),
  by_expiry: Map<Int, List<MessageId>> = Map(),
}
  // Each message is listed under its last tick, and under no other.
  claim every id, until in @kept_until { @by_expiry.get(until) is some(ids) and ids.has(id) }
  claim every until, ids in @by_expiry {
    every id in ids { @kept_until.get(id) == until }
  }

// No repeat of this message will be acted on, up to the tick `until`. By the claims below, acting
// on a message makes this so for its whole span, and no other message, tick or restart undoes it.
pub spec fn is_barred(receipts: Receipts, label: Label, until: Int) -> Bool {
  label.advert_stamp < receipts.started_at
    or (receipts.kept_until.get(label.id) is some(last) and until <= last)
}

pub spec fn still_bars(before: Receipts, after: Receipts, from: Int) -> Bool {
  every label: Label {
    every until: Int {
      if until >= from and is_barred(before, label, until) { is_barred(after, label, until) }
    }
  }
}

pub fn Receipts.new(now: Tick) -> Receipts {
  claim result.started_at == now
  claim every label: Label {
    every until: Int {
      if label.advert_stamp < now { is_barred(result, label, until) }
    }
  }

  Receipts { started_at: now }
}

pub fn Receipts.is_empty(self) -> Bool { @kept_until.is_empty() and @by_expiry.is_empty() }

pub fn Receipts.admit(edit self, label: Label, now: Tick) -> Verdict {
  claim (result is :unsure) == (label.is_repeat and label.advert_stamp < @started_at)
  claim (result is :first) == (result is not :unsure and not (old @kept_until).has(label.id))

  claim if result is :first { is_barred(self, label, now + label.span) }
  claim if label.is_repeat and is_barred(old self, label, now) { result is not :first }
  claim still_bars(old self, self, now)

  if label.is_repeat and label.advert_stamp < @started_at { return :unsure }
  if @kept_until.has(label.id) { return :duplicate }

  @kept_until[label.id] = now + label.span
  @by_expiry.get_or_insert(now + label.span, []).push(label.id)
  :first
}

// This is called at every tick, after that tick's copies have arrived.
pub fn Receipts.tick(edit self, now: Tick) {
  claim still_bars(old self, self, now + 1)

  // Each message is forgotten at its last tick.
  claim every id, until in @kept_until { until != now and (old @kept_until).get(id) == until }

  expired = @by_expiry.swap_remove(now) else return
  for id in expired { @kept_until.swap_remove(id) }
}
