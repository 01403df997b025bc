// The simulated network and clock. Time is in milliseconds, and jumps from one event to the next.
import random
import ./messages { Address, Envelope }

// A run couldn't end if every message were lost.
pub type Percent = Int where 0 <= it <= 99

// The chance of each fault, for each message.
pub data Faults { loss: Percent = 0, repeats: Percent = 0, lag: Percent = 0 }

const latency = 1
const max_lag = 50

pub type Event = arrival(Envelope) | tick | crash

// `order` breaks ties, so that messages only overtake each other when one lags.
type Scheduled { time: Int, order: Int, event: Event }

// These leave out what a node sends to itself.
pub data Traffic { sent: Int = 0, lost: Int = 0, repeated: Int = 0, lagged: Int = 0 }

pub type Network {
  faults: Faults,
  rng: random.Rng,
  events: Heap<Scheduled> = Heap(),
  scheduled_count: Int = 0,
  pub readonly now: Int = 0,
  pub readonly traffic: Traffic = Traffic {},
}

// The message is on its way.
pub spec fn Network.carries(self, envelope: Envelope) -> Bool {
  any each in @events.items() {
    each.event is :arrival(carried) and identical(carried, envelope)
  }
}

pub fn Network.new(faults: Faults, rng: random.Rng) -> Network { Network { faults, rng } }

pub fn Network.schedule(edit self, delay: Int, take event: Event) {
  claim every other: Envelope {
    not @carries(other)
      or (old self).carries(other)
      or (old event is :arrival(added) and identical(added, other))
  }

  @events.push(Scheduled { time: @now + delay, order: @scheduled_count, event }, is_earlier)
  @scheduled_count += 1
}

// Moves the clock to the next event, and returns it.
pub fn Network.next(edit self) -> Event? {
  claim if result is some(:arrival(envelope)) { (old self).carries(envelope) }
  claim every other: Envelope { not @carries(other) or (old self).carries(other) }

  earliest = try @events.pop(is_earlier)
  @now = earliest.time
  earliest.event
}

pub fn Network.is_idle(self) -> Bool { @events.is_empty() }

fn is_earlier(a: Scheduled, b: Scheduled) -> Bool { (a.time, a.order) < (b.time, b.order) }

// What a node sends to itself arrives at once.
pub fn Network.send(edit self, from: Address, take envelope: Envelope) {
  // The network never changes a message, or makes one up.
  claim every other: Envelope {
    not @carries(other) or (old self).carries(other) or identical(other, old envelope)
  }

  if envelope.address() == from { return @schedule(0, :arrival(envelope)) }

  @traffic.sent += 1
  if @happens(@faults.loss) {
    @traffic.lost += 1
    return
  }

  if @happens(@faults.repeats) {
    @traffic.repeated += 1
    @schedule(latency + @rng.between(1, max_lag), :arrival(envelope))
  }

  lag = if @happens(@faults.lag) { @rng.between(1, max_lag) } else { 0 }
  if lag > 0 { @traffic.lagged += 1 }
  @schedule(latency + lag, :arrival(envelope))
}

fn Network.happens(edit self, chance: Percent) -> Bool { @rng.below(100) < chance }
