// Follows each packet from its sending to its one outcome.
import ./address { Address, NodeId }
import ./contacts { PacketId }
import ./network { Loss }
import ./retries { Label }
import ./routing { Drop }

// How far a packet had to go when it left its sender.
pub data Departure { tree_distance: Size, shortest: Size? }

pub data Journey {
  id: PacketId,
  from: NodeId,
  to: NodeId,
  // The nodes that it has reached, starting with its sender.
  route: List<NodeId>,
  departure: Departure? = none,
  was_readdressed: Bool = false,
}

pub fn Journey.hops(self) -> Size { @route.size - 1 }

pub type Outcome =
  | delivered
  | dropped(Drop, destination: Address)
  | lost(Loss, next: NodeId)
  | lost_after(tries: Size, next: NodeId)  // On a link with retries, whatever the cause.
  | no_address
  | sender_down
  | unfinished

// What can happen to a packet on a link, or with retries to each copy of it.
pub type LinkEvent =
  | sent(to: NodeId)
  | lost(Loss, to: NodeId)
  | crossed(to: NodeId)  // The receiver has acted on it.
  | discarded            // The receiver hasn't.
  | let_go               // The sender has abandoned it, or crashed.

// A packet's hop over a link with retries, until a copy is acted on. Its sender may hold it for
// longer, not knowing that it has crossed.
data Crossing {
  label: Label,
  to: NodeId,
  tries: Size = 0,
  is_held: Bool = true,
  is_on_link: Bool = false,
}

pub type Journeys {
  open: Map<PacketId, Journey> = Map(),
  crossings: Map<PacketId, Crossing> = Map(),
}

pub fn Journeys.new() -> Journeys { Journeys {} }

pub fn Journeys.start(edit self, id: PacketId, from: NodeId, to: NodeId) {
  @open[id] = Journey { id, from, to, route: [from] }
}

pub fn Journeys.get(self, id: PacketId) -> edit Journey { @open[id] }

pub fn Journeys.finish(edit self, id: PacketId) -> Journey {
  @open.swap_remove(id) else panic("a packet has only one outcome")
}

pub fn Journeys.unfinished(self) -> List<PacketId> { @open.keys().sorted() }

pub fn Journeys.last_seen_at(self, node: NodeId) -> List<PacketId> {
  @open.filter((_, journey) => journey.route.last() == node).keys().sorted()
}

// The node where this packet was last seen has crashed. Returns an outcome if that loses it.
pub fn Journeys.note_crash(edit self, id: PacketId) -> Outcome? {
  if @open[id].departure is none { return :sender_down }

  @follow(id, try @crossings.get(id)?.label, :let_go)
}

// Returns an outcome if this event loses the packet. It has a label if its sender holds it.
pub fn Journeys.follow(edit self, id: PacketId, label: Label?, event: LinkEvent) -> Outcome? {
  outcome: Outcome? = match label {
    some(held) => @update_crossing(id, held, event)
    none => if event is :lost(loss, to) { :lost(loss, to) } else { none }
  }

  if event is :crossed(to) { @open[id].route.push(to) }
  outcome
}

// The whole life of a Crossing. A packet is lost once it's neither held nor on the link.
fn Journeys.update_crossing(edit self, id: PacketId, label: Label, event: LinkEvent) -> Outcome? {
  if event is :sent(to) and not label.is_repeat { @crossings[id] = Crossing { label, to } }

  // An earlier copy may already have taken the packet across.
  if @crossings.get(id)?.label.id != label.id {
    if event is :crossed(_) { panic("only one copy is acted on") }
    return none
  }

  edit crossing = @crossings[id]
  match event {
    :sent(_) => {
      crossing.tries += 1
      crossing.is_on_link = true
    }
    :lost(_, _) | :discarded => crossing.is_on_link = false
    :let_go => crossing.is_held = false
    :crossed(_) => {
      @crossings.swap_remove(id)
      return none
    }
  }

  if crossing.is_held or crossing.is_on_link { return none }

  outcome: Outcome = :lost_after(crossing.tries, crossing.to)
  @crossings.swap_remove(id)
  outcome
}
