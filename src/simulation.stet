// Runs a scenario a tick at a time. It carries the nodes' messages and records what happens, but
// tells them nothing that a real node couldn't know.
import ./address { Address, NodeId }
import ./contacts { Card, PacketId }
import ./detours { Detour }
import ./journeys { Departure, Journey, Journeys, LinkEvent, Outcome }
import ./load { Load, RetryLoad }
import ./messages { Message }
import ./network { Network, Transit }
import ./node { Action, Node }
import ./retries { Label, MessageId }
import ./scenario { Change, Scenario }
import ./schedule { Schedule }
import ./ticks { Tick }

pub type Entry =
  | changed(Change)
  | moved(NodeId, from: Address, to: Address)
  | learned(NodeId, Card)
  | readdressed(PacketId, Detour)
  | finished(Journey, Outcome)

// What travels on a link. Millions may be under way, so a plain frame has no room for a label.
type Frame = plain(Message) | labeled(Frozen<Message>, Label) | acknowledgment(MessageId)

pub type Simulation {
  // The tick that `step` runs next.
  pub readonly now: Tick = 0,
  // A node that's down has no state, so it starts again with nothing but its id.
  pub readonly nodes: List<Node?>,
  pub readonly packet_count: Size = 0,
  pub readonly load: Load = Load {},
  // Some link has, or has had, retries.
  pub readonly has_retries: Bool = false,
  pub readonly retry_load: RetryLoad = RetryLoad {},
  end: Tick,
  network: Network<Frame>,
  schedule: Schedule,
  journeys: Journeys = Journeys.new(),
  entries: List<Entry> = [],
}

pub fn Simulation.new(scenario: Scenario) -> Simulation {
  Simulation {
    nodes: List<Node?>.filled_by(scenario.names.size, id => Node.new(NodeId(id), 0)),
    end: scenario.end,
    network: Network<Frame>.new(scenario.names.size, scenario.seed),
    schedule: Schedule.new(scenario.steps),
  }
}

pub fn Simulation.is_over(self) -> Bool { @now > @end }

// Runs one tick: the scenario's events, then the messages that arrive, then each node's timers.
pub fn Simulation.step(edit self) -> List<Entry> {
  for step in @schedule.take_due(@now) {
    match step.event {
      :change(change) => @apply(change)
      :send(from, to, _) => @send(from, to)
    }
  }

  for transit in take @network.take_arrivals(@now) { @arrive(transit) }
  for index in 0..@nodes.size {
    if edit @nodes[index] is some(running) {
      running.tick(@now)
      @retry_load.most_held = max(@retry_load.most_held, running.retries.held.size)
      if running.has_actions() { @drain_outbox(NodeId(index)) }
    }
  }

  if @now == @end {
    for id in @journeys.unfinished() { @finish(id, :unfinished) }
  }

  @now += 1
  replace(edit @entries, [])
}

fn Simulation.apply(edit self, change: Change) {
  @entries.push(:changed(change))
  match change {
    :link(a, b, quality) => {
      @network.link(a, b, quality)
      if quality.settings.retries > 0 { @has_retries = true }
      @tell_settings(a, b)
      @tell_settings(b, a)
    }
    :cut(a, b) => @network.cut(a, b)
    :crash(id) => @crash(id)
    :start(id) => {
      @nodes[Int(id)] = Node.new(id, @now)
      @network.set_up(id, true)
      for other in @network.linked_to(id) { @tell_settings(id, other) }
    }
  }
}

fn Simulation.tell_settings(edit self, id: NodeId, other: NodeId) {
  settings = @network.quality(id, other).settings
  if edit @nodes[Int(id)] is some(running) { running.set_link(other, settings) }
}

fn Simulation.crash(edit self, id: NodeId) {
  @nodes[Int(id)] = none
  @network.set_up(id, false)
  for packet in @journeys.last_seen_at(id) {
    if @journeys.note_crash(packet) is some(outcome) { @finish(packet, outcome) }
  }
}

fn Simulation.send(edit self, from: NodeId, to: NodeId) {
  @packet_count += 1
  id = PacketId(@packet_count)
  @journeys.start(id, from, to)
  if edit @nodes[Int(from)] is some(sender) {
    sender.send(to, id, @now)
  } else {
    @finish(id, :sender_down)
  }
}

fn Simulation.arrive(edit self, take transit: Transit<Frame>) {
  Transit { from, to, message: frame } = take transit
  match take frame {
    :plain(message) => @hand_over(from, to, message, none)
    :labeled(message, label) => @hand_over(from, to, message, label)
    :acknowledgment(id) => if @network.obstacle(from, to) is none {
      @running(to).receive_acknowledgment(id)
    }
  }
}

// Gives a message to the node at the end of its link, if it can get there.
inline fn Simulation.hand_over(
  edit self,
  from: NodeId,
  to: NodeId,
  take message: Message,
  label: Label?,
) {
  packet = message.traffic()
  if @network.obstacle(from, to) is some(loss) {
    @follow(packet, label, :lost(loss, to))
    return
  }

  var is_acted_on = true
  match label {
    none => @running(to).receive(from, message, @now)
    some(held) => is_acted_on = @running(to).receive_copy(from, message, held, @now) is :first
  }

  if not is_acted_on { @retry_load.discarded += 1 }
  @follow(packet, label, if is_acted_on { :crossed(to) } else { :discarded })
  @drain_outbox(to)
}

fn Simulation.running(self, id: NodeId) -> edit Node {
  @nodes[Int(id)] else panic("only a node that's up receives or acts")
}

fn Simulation.drain_outbox(edit self, id: NodeId) {
  for action in take @running(id).take_actions() { @carry_out(id, action) }
}

fn Simulation.carry_out(edit self, id: NodeId, take action: Action) {
  match take action {
    :broadcast(advert) => {
      shared_advert = Frozen.of(advert)
      for to in @network.linked_to(id) { @transmit(id, to, :advert(shared_advert), none) }
    }
    :transmit(to, message, label) => @transmit(id, to, message, label)
    :repeat(to, message, label) => @transmit(id, to, message, label)
    :acknowledge(to, message_id) => {
      @retry_load.acknowledgments += 1
      _ = @network.transmit(Transit { from: id, to, message: :acknowledgment(message_id) }, @now)
    }
    :deliver(packet, _) => @finish(packet, :delivered)
    :departed(packet, tree_distance) => {
      edit journey = @journeys.get(packet)
      shortest = @network.shortest_hops(id, journey.to)
      journey.departure = Departure { tree_distance, shortest }
    }
    :readdressed(packet, detour) => {
      @journeys.get(packet).was_readdressed = true
      @entries.push(:readdressed(packet, detour))
    }
    :dropped(packet, header, reason) => @finish(packet, :dropped(reason, header.destination))
    :gave_up(packet) => @finish(packet, :no_address)
    :abandoned(message, label) => {
      @retry_load.abandoned += 1
      @follow(message.traffic(), label, :let_go)
    }
    :moved(from, to) => @entries.push(:moved(id, from, to))
    :learned(card) => @entries.push(:learned(id, card))
  }
}

// Counts a first try or a repeat, and puts it on its link.
inline fn Simulation.transmit(
  edit self,
  from: NodeId,
  to: NodeId,
  take message: Message,
  label: Label?,
) {
  if label?.is_repeat == true { @retry_load.count_repeat(from, to) } else { @load.count(message) }

  packet = message.traffic()
  @follow(packet, label, :sent(to))
  frame: Frame = match label {
    none => :plain(message)
    some(held) => :labeled(Frozen.of(message), held)
  }

  loss = @network.transmit(Transit { from, to, message: frame }, @now) else return
  @follow(packet, label, :lost(loss, to))
}

// Only traffic is followed, so `packet` is none for any other message.
inline fn Simulation.follow(edit self, packet: PacketId?, label: Label?, event: LinkEvent) {
  id = packet else return
  if @journeys.follow(id, label, event) is some(outcome) { @finish(id, outcome) }
}

fn Simulation.finish(edit self, id: PacketId, take outcome: Outcome) {
  @entries.push(:finished(@journeys.finish(id), outcome))
}
