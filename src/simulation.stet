// Runs a scenario a tick at a time. It carries out what the nodes ask for and records what
// happens, but tells them nothing that a real node couldn't know.
import ./address { Address, NodeId }
import ./contacts { Card, PacketId }
import ./detours { Detour }
import ./load { Load, RetryLoad }
import ./messages { Message }
import ./network { Loss, Network, Transit }
import ./node { Action, Node }
import ./retries { Label, MessageId, Settings }
import ./routing { Drop }
import ./scenario { Change, Quality, Scenario }
import ./schedule { Schedule }
import ./ticks { Tick }

// How far a packet had to go when it left its sender.
pub data Departure { tree_distance: Size, shortest: Size? }

pub data Journey {
  id: PacketId,
  from: NodeId,
  to: NodeId,
  // The nodes that it has reached, starting with its sender.
  route: List<NodeId>,
  departure: Departure? = none,
  was_readdressed: Bool = false,
}

pub fn Journey.hops(self) -> Size { @route.size - 1 }

pub type Outcome =
  | delivered
  | dropped(Drop, destination: Address)
  | lost(Loss, next: NodeId)
  | lost_after(tries: Size, next: NodeId)  // On a link with retries, whatever the cause.
  | no_address
  | sender_down
  | unfinished

pub type Entry =
  | changed(Change)
  | moved(NodeId, from: Address, to: Address)
  | learned(NodeId, Card)
  | readdressed(PacketId, Detour)
  | finished(Journey, Outcome)

// What travels on a link.
type Frame = plain(Message) | labeled(Frozen<Message>, Label) | acknowledgment(MessageId)

// A packet's hop over a link with retries, until a copy is acted on. Its sender may hold it for
// longer, not knowing that it has crossed.
data Crossing {
  id: MessageId,
  to: NodeId,
  tries: Size = 0,
  is_held: Bool = true,
  is_on_link: Bool = false,
}

pub type Simulation {
  // The tick that `step` runs next.
  pub readonly now: Tick = 0,
  // A node that's down has no state, so it starts again with nothing but its id.
  pub readonly nodes: List<Node?>,
  pub readonly packet_count: Size = 0,
  pub readonly load: Load = Load {},
  // Some link has, or has had, retries.
  pub readonly has_retries: Bool = false,
  pub readonly retry_load: RetryLoad = RetryLoad {},
  end: Tick,
  network: Network<Frame>,
  schedule: Schedule,
  journeys: Map<PacketId, Journey> = Map(),
  crossings: Map<PacketId, Crossing> = Map(),
  entries: List<Entry> = [],
}

pub fn Simulation.new(scenario: Scenario) -> Simulation {
  Simulation {
    nodes: List<Node?>.filled_by(scenario.names.size, id => Node.new(NodeId(id), 0)),
    end: scenario.end,
    network: Network<Frame>.new(scenario.names.size, scenario.seed),
    schedule: Schedule.new(scenario.steps),
  }
}

pub fn Simulation.is_over(self) -> Bool { @now > @end }

// Runs one tick: the scenario's events, then the messages that arrive, then each node's timers.
pub fn Simulation.step(edit self) -> List<Entry> {
  for step in @schedule.take_due(@now) {
    match step.event {
      :change(change) => @apply(change)
      :send(from, to, _) => @send(from, to)
    }
  }

  for transit in take @network.take_arrivals(@now) { @arrive(transit) }
  for index in 0..@nodes.size {
    if edit @nodes[index] is some(running) {
      running.tick(@now)
      @retry_load.most_held = max(@retry_load.most_held, running.retries.held.size)
      if running.has_actions() { @drain_outbox(NodeId(index)) }
    }
  }

  if @now == @end {
    for id in @journeys.keys().sorted() { @finish(id, :unfinished) }
  }

  @now += 1
  replace(edit @entries, [])
}

fn Simulation.apply(edit self, change: Change) {
  @entries.push(:changed(change))
  match change {
    :link(a, b, quality) => {
      @network.link(a, b, quality)
      if quality.retries > 0 { @has_retries = true }
      @tell_settings(a, b)
      @tell_settings(b, a)
    }
    :cut(a, b) => @network.cut(a, b)
    :crash(id) => @crash(id)
    :start(id) => {
      @nodes[Int(id)] = Node.new(id, @now)
      @network.set_up(id, true)
      for other in @network.linked_to(id) { @tell_settings(id, other) }
    }
  }
}

fn Simulation.tell_settings(edit self, id: NodeId, other: NodeId) {
  Quality { delay, jitter, retries, .. } = @network.quality(id, other)
  if edit @nodes[Int(id)] is some(running) {
    running.set_link(other, Settings { delay, jitter, retries })
  }
}

fn Simulation.crash(edit self, id: NodeId) {
  @nodes[Int(id)] = none
  @network.set_up(id, false)
  last_seen_here = @journeys.filter((_, journey) => journey.route.last() == id)
  for packet in last_seen_here.keys().sorted() {
    if @journeys[packet].departure is none {
      @finish(packet, :sender_down)
    } else if @crossings.has(packet) {
      @let_go(packet)
    }
  }
}

fn Simulation.send(edit self, from: NodeId, to: NodeId) {
  @packet_count += 1
  id = PacketId(@packet_count)
  @journeys[id] = Journey { id, from, to, route: [from] }
  if edit @nodes[Int(from)] is some(sender) {
    sender.send(to, id, @now)
  } else {
    @finish(id, :sender_down)
  }
}

fn Simulation.arrive(edit self, take transit: Transit<Frame>) {
  Transit { from, to, message: frame } = take transit
  match take frame {
    :plain(message) => @arrive_plain(from, to, message)
    :labeled(message, label) => @arrive_labeled(from, to, message, label)
    :acknowledgment(id) => if @network.obstacle(from, to) is none {
      @running(to).receive_acknowledgment(id)
    }
  }
}

inline fn Simulation.arrive_plain(edit self, from: NodeId, to: NodeId, take message: Message) {
  traffic = message.traffic()
  if @network.obstacle(from, to) is some(loss) {
    if traffic is some(id) { @finish(id, :lost(loss, to)) }
    return
  }

  if traffic is some(id) { @journeys[id].route.push(to) }
  @running(to).receive(from, message, @now)
  @drain_outbox(to)
}

fn Simulation.arrive_labeled(edit self, from: NodeId, to: NodeId, message: Message, label: Label) {
  if @network.obstacle(from, to) is not none {
    @waste_copy(message, label)
    return
  }

  if @running(to).receive_copy(from, message, label, @now) is not :first {
    @retry_load.discarded += 1
    @waste_copy(message, label)
  } else if message.traffic() is some(packet) {
    if @crossings.swap_remove(packet)?.id != label.id { panic("only one copy is acted on") }
    @journeys[packet].route.push(to)
  }

  @drain_outbox(to)
}

// A copy has reached the end of its link, and won't be acted on.
fn Simulation.waste_copy(edit self, message: Message, label: Label) {
  packet = @crossing_packet(message, label) else return
  @crossings[packet].is_on_link = false
  @finish_if_lost(packet)
}

fn Simulation.running(self, id: NodeId) -> edit Node {
  @nodes[Int(id)] else panic("only a node that's up receives or acts")
}

fn Simulation.drain_outbox(edit self, id: NodeId) {
  for action in take @running(id).take_actions() { @carry_out(id, action) }
}

fn Simulation.carry_out(edit self, id: NodeId, take action: Action) {
  match take action {
    :broadcast(advert) => {
      shared_advert = Frozen.of(advert)
      for to in @network.linked_to(id) { @transmit(id, to, :advert(shared_advert)) }
    }
    :transmit(to, message, none) => @transmit(id, to, message)
    :transmit(to, message, some(label)) => {
      @load.count(message)
      if message.traffic() is some(packet) { @crossings[packet] = Crossing { id: label.id, to } }
      @transmit_labeled(id, to, message, label)
    }
    :repeat(to, message, label) => {
      @retry_load.count_repeat(id, to)
      @transmit_labeled(id, to, message, label)
    }
    :acknowledge(to, message_id) => {
      @retry_load.acknowledgments += 1
      _ = @network.transmit(Transit { from: id, to, message: :acknowledgment(message_id) }, @now)
    }
    :deliver(packet, _) => @finish(packet, :delivered)
    :departed(packet, tree_distance) => {
      shortest = @network.shortest_hops(id, @journeys[packet].to)
      @journeys[packet].departure = Departure { tree_distance, shortest }
    }
    :readdressed(packet, detour) => {
      @journeys[packet].was_readdressed = true
      @entries.push(:readdressed(packet, detour))
    }
    :dropped(packet, header, reason) => @finish(packet, :dropped(reason, header.destination))
    :gave_up(packet) => @finish(packet, :no_address)
    :abandoned(message, label) => {
      @retry_load.abandoned += 1
      if @crossing_packet(message, label) is some(packet) { @let_go(packet) }
    }
    :moved(from, to) => @entries.push(:moved(id, from, to))
    :learned(card) => @entries.push(:learned(id, card))
  }
}

inline fn Simulation.transmit(edit self, from: NodeId, to: NodeId, take message: Message) {
  traffic = message.traffic()
  @load.count(message)
  loss = @network.transmit(Transit { from, to, message: :plain(message) }, @now) else return
  if traffic is some(id) { @finish(id, :lost(loss, to)) }
}

fn Simulation.transmit_labeled(
  edit self,
  from: NodeId,
  to: NodeId,
  take message: Message,
  label: Label,
) {
  traffic = @crossing_packet(message, label)
  frame: Frame = :labeled(Frozen.of(message), label)
  loss = @network.transmit(Transit { from, to, message: frame }, @now)
  if traffic is some(packet) {
    @crossings[packet].tries += 1
    @crossings[packet].is_on_link = loss is none
  }
}

// The packet in a copy, unless an earlier copy has already taken it across.
fn Simulation.crossing_packet(self, message: Message, label: Label) -> PacketId? {
  packet = try message.traffic()
  if @crossings.get(packet)?.id == label.id { packet } else { none }
}

fn Simulation.let_go(edit self, packet: PacketId) {
  @crossings[packet].is_held = false
  @finish_if_lost(packet)
}

fn Simulation.finish_if_lost(edit self, packet: PacketId) {
  crossing = @crossings[packet]
  if crossing.is_held or crossing.is_on_link { return }

  @crossings.swap_remove(packet)
  @finish(packet, :lost_after(crossing.tries, crossing.to))
}

fn Simulation.finish(edit self, id: PacketId, take outcome: Outcome) {
  journey = @journeys.swap_remove(id) else panic("a packet has only one outcome")
  @entries.push(:finished(journey, outcome))
}
