// Runs a cluster on the simulated network until all its work is done. A seed repeats a run exactly.
import random
import ./cluster { Cluster }
import ./custody
import ./driver { ClientCount }
import ./messages { Address, Envelope, Outbox }
import ./meter { Meter }
import ./network { Faults, Network, Traffic }
import ./node { have_limits }
import ./owner { Pace }
import ./plan { Move }
import ./room { ExtraRoom }
import ./workload { Workload }

// These are in milliseconds.
const tick_interval = 10
const max_crash_interval = 60
const max_downtime = 30

pub data Settings {
  seed: Int = 1,
  clients: ClientCount = 4,
  pace: Pace = 1,
  extra_room: ExtraRoom? = none,
  faults: Faults = Faults {},
  restarts: Size = 0,  // There are fewer if the work is done first.
}

pub data Run { cluster: Cluster, meter: Meter, traffic: Traffic, restarts: Int }

type Simulation {
  cluster: Cluster,
  network: Network,
  meter: Meter = Meter(),
  crash_rng: random.Rng,
  down_until: List<Int>,  // For each node.
  restarts: Int = 0,
}
  claim every method { @cluster.follows(old @cluster) }
  claim every method {
    custody.keeps_writes(old @cluster.nodes, @cluster.nodes, @cluster.driver.homes())
  }
  claim every sent: Envelope { not @network.carries(sent) or @cluster.can_take(sent) }

fn Simulation.new(workload: Workload, moves: [Move], settings: Settings) -> Simulation {
  claim if settings.extra_room is some(extra) {
    have_limits(result.cluster.nodes, workload.capacities, extra)
  }

  Simulation {
    cluster: Cluster(workload, moves, settings.clients, settings.pace, settings.extra_room),
    network: Network(settings.faults, random.stream(settings.seed, 0)),
    crash_rng: random.stream(settings.seed, 1),
    down_until: List.filled(workload.capacities.size, 0),
  }
}

// The moves have to be those of an accepted plan, or none.
pub fn run(workload: Workload, moves: [Move], settings: Settings) -> Run {
  var simulation = Simulation(workload, moves, settings)
  simulation.start_timers(settings.restarts)
  while simulation.step(settings.restarts) {}

  Run {
    cluster: simulation.cluster,
    meter: simulation.meter,
    traffic: simulation.network.traffic,
    restarts: simulation.restarts,
  }
}

fn Simulation.start_timers(edit self, restart_limit: Size) {
  @network.schedule(0, :tick)
  @schedule_crash(restart_limit)
}

// Handles the next event, or returns false if there's none.
fn Simulation.step(edit self, restart_limit: Size) -> Bool {
  event = @network.next() else return false
  match take event {
    :arrival(envelope) => @deliver(envelope)
    :tick => @tick()
    :crash => @crash(restart_limit)
  }

  true
}

fn Simulation.deliver(edit self, take envelope: Envelope) {
  proved require @cluster.can_take(envelope)

  address = envelope.address()
  if @is_up(address) { @send(address, @cluster.deliver(envelope, @network.now)) }
}

// Timers go on until the last late message has arrived, since it may start more work.
fn Simulation.tick(edit self) {
  if @cluster.is_settled() and @network.is_idle() { return }

  @tick_at(:driver)
  for node in 0..@down_until.size { @tick_at(:node(node)) }
  @network.schedule(tick_interval, :tick)
}

fn Simulation.tick_at(edit self, address: Address) {
  if @is_up(address) { @send(address, @cluster.tick(address, @network.now)) }
}

fn Simulation.send(edit self, from: Address, take out: Outbox) {
  proved require @cluster.can_take_all(out)

  for note in out.notes { @meter.record(note, @network.now) }
  for envelope in take out.envelopes { @network.send(from, envelope) }
}

fn Simulation.is_up(self, address: Address) -> Bool {
  match address {
    :node(node) => @down_until[node] <= @network.now
    :driver => true
  }
}

fn Simulation.crash(edit self, limit: Size) {
  if @cluster.is_settled() { return }

  node = @crash_rng.below(@down_until.size)
  @cluster.restart(node)
  @down_until[node] = @network.now + @crash_rng.between(1, max_downtime)
  @restarts += 1
  @schedule_crash(limit)
}

fn Simulation.schedule_crash(edit self, limit: Size) {
  if @restarts < limit {
    @network.schedule(@crash_rng.between(1, max_crash_interval), :crash)
  }
}
