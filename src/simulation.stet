// Runs a scenario a tick at a time. It carries out what the nodes ask for and records what
// happens, but tells them nothing that a real node couldn't know.
import ./address { Address, NodeId }
import ./contacts { Card, PacketId }
import ./network { Loss, Network, Transit }
import ./node { Action, Message, Node }
import ./routing { Drop }
import ./scenario { Event, Scenario }
import ./ticks { Tick }

// How far a packet had to go when it left its sender.
pub data Departure { tree_distance: Size, shortest: Size? }

pub data Journey {
  id: PacketId,
  from: NodeId,
  to: NodeId,
  // The nodes that it has reached, starting with its sender.
  route: List<NodeId>,
  departure: Departure? = none,
}

pub fn Journey.hops(self) -> Size { @route.size - 1 }

pub type Outcome =
  | delivered
  | dropped(Drop, destination: Address)
  | lost(Loss, next: NodeId)
  | no_address
  | sender_down
  | unfinished

pub type Entry =
  | changed(Event)
  | moved(NodeId, from: Address, to: Address)
  | learned(NodeId, Card)
  | finished(Journey, Outcome)

// How many times a message of each kind was put on a link.
pub data Load { adverts: Int = 0, lookups: Int = 0, notices: Int = 0, traffic: Int = 0 }

pub type Simulation {
  // The tick that `step` runs next.
  pub readonly now: Tick = 0,
  // A node that's down has no state, so it starts again with nothing but its id.
  pub readonly nodes: List<Node?>,
  pub readonly packet_count: Size = 0,
  pub readonly load: Load = Load {},
  end: Tick,
  network: Network<Message>,
  schedule: Map<Tick, List<Event>>,
  journeys: Map<PacketId, Journey> = Map(),
  entries: List<Entry> = [],
}

pub fn Simulation.new(scenario: Scenario) -> Simulation {
  var schedule = Map<Tick, List<Event>>()
  for step in scenario.steps { schedule.get_or_insert(step.at, []).push(step.event) }

  Simulation {
    nodes: List<Node?>.filled_by(scenario.names.size, id => Node.new(NodeId(id), 0)),
    end: scenario.end,
    network: Network<Message>.new(scenario.names.size, scenario.seed),
    schedule,
  }
}

pub fn Simulation.is_over(self) -> Bool { @now > @end }

// Runs one tick: the scenario's events, then the messages that arrive, then each node's timers.
pub fn Simulation.step(edit self) -> List<Entry> {
  events = @schedule.swap_remove(@now) else []
  for event in events { @apply(event) }
  for transit in take @network.take_arrivals(@now) { @arrive(transit) }
  for index in 0..@nodes.size {
    if edit @nodes[index] is some(running) {
      running.tick(@now)
      @drain_outbox(NodeId(index))
    }
  }

  if @now == @end {
    for id in @journeys.keys().sorted() { @finish(id, :unfinished) }
  }

  @now += 1
  replace(edit @entries, [])
}

fn Simulation.apply(edit self, event: Event) {
  if event is not :send(_, _, _) { @entries.push(:changed(event)) }

  match event {
    :link(a, b, quality) => @network.link(a, b, quality)
    :cut(a, b) => @network.cut(a, b)
    :crash(id) => @crash(id)
    :start(id) => {
      @nodes[Int(id)] = Node.new(id, @now)
      @network.set_up(id, true)
    }
    :send(from, to, repeat) => {
      @send(from, to)
      if repeat is some(series) and series.period <= series.until - @now {
        @schedule.get_or_insert(@now + series.period, []).push(event)
      }
    }
  }
}

fn Simulation.crash(edit self, id: NodeId) {
  @nodes[Int(id)] = none
  @network.set_up(id, false)
  waiting = @journeys.filter((_, journey) => journey.from == id and journey.departure is none)
  for packet in waiting.keys().sorted() { @finish(packet, :sender_down) }
}

fn Simulation.send(edit self, from: NodeId, to: NodeId) {
  @packet_count += 1
  id = PacketId(@packet_count)
  @journeys[id] = Journey { id, from, to, route: [from] }
  if edit @nodes[Int(from)] is some(sender) {
    sender.send(to, id, @now)
  } else {
    @finish(id, :sender_down)
  }
}

fn Simulation.arrive(edit self, take transit: Transit<Message>) {
  Transit { from, to, message } = take transit
  traffic = traffic_in(message)
  if @network.obstacle(from, to) is some(loss) {
    if traffic is some(id) { @finish(id, :lost(loss, to)) }
    return
  }

  if traffic is some(id) { @journeys[id].route.push(to) }
  @running(to).receive(from, message, @now)
  @drain_outbox(to)
}

fn Simulation.running(self, id: NodeId) -> edit Node {
  @nodes[Int(id)] else panic("only a node that's up receives or acts")
}

fn Simulation.drain_outbox(edit self, id: NodeId) {
  for action in take @running(id).take_actions() { @carry_out(id, action) }
}

fn Simulation.carry_out(edit self, id: NodeId, take action: Action) {
  match take action {
    :broadcast(advert) => {
      shared_advert = Frozen.of(advert)
      for to in @network.linked_to(id) { @transmit(id, to, :advert(shared_advert)) }
    }
    :transmit(to, message) => @transmit(id, to, message)
    :deliver(packet, _) => @finish(packet, :delivered)
    :departed(packet, tree_distance) => {
      shortest = @network.shortest_hops(id, @journeys[packet].to)
      @journeys[packet].departure = Departure { tree_distance, shortest }
    }
    :dropped(packet, header, reason) => @finish(packet, :dropped(reason, header.destination))
    :gave_up(packet) => @finish(packet, :no_address)
    :moved(from, to) => @entries.push(:moved(id, from, to))
    :learned(card) => @entries.push(:learned(id, card))
  }
}

fn Simulation.transmit(edit self, from: NodeId, to: NodeId, take message: Message) {
  traffic = traffic_in(message)
  match message {
    :advert(_) => @load.adverts += 1
    :lookup(_) => @load.lookups += 1
    :packet(_) if traffic is none => @load.notices += 1
    :packet(_) => @load.traffic += 1
  }

  loss = @network.transmit(Transit { from, to, message }, @now) else return
  if traffic is some(id) { @finish(id, :lost(loss, to)) }
}

fn Simulation.finish(edit self, id: PacketId, take outcome: Outcome) {
  journey = @journeys.swap_remove(id) else panic("a packet has only one outcome")
  @entries.push(:finished(journey, outcome))
}

fn traffic_in(message: Message) -> PacketId? {
  if message is :packet(packet) and packet.body is :traffic(id) { id } else { none }
}
