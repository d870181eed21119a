// A simulated network that delays, reorders, loses and repeats messages. The same seed gives the
// same run.
import random
import ./protocol { Message }

// This stops short of 100, since nothing could be committed if every message were lost.
pub type LossPercent = Int where 0 <= it < 100
pub type Percent = Int where 0 <= it <= 100
pub type Interval = Duration where it >= 1ms, "must be at least 1ms"

pub data Conditions {
  max_delay: Interval = 2ms,
  loss_percent: LossPercent = 0,
  duplicate_percent: Percent = 0,
}

// A duplicate may take this many times as long as a message, so that some outlive their epoch.
const duplicate_delay_factor = 100

pub data Packet { arrives: Duration, message: Message }

pub type Network {
  conditions: Conditions,
  rng: random.Rng,
  pub readonly packets: Heap<Packet> = Heap(),
  pub readonly sent: Size = 0,
  pub readonly lost: Size = 0,
}

pub fn Network.new(conditions: Conditions, take rng: random.Rng) -> Network {
  Network { conditions, rng }
}

pub fn Network.send(edit self, message: Message, now: Duration) {
  // The network never invents or alters a message. That's all that the safety proofs rely on.
  claim every packet in @packets.items() {
    packet.message == message or (old @packets).items().has(packet)
  }

  @sent += 1
  if @rng.below(100) < @conditions.loss_percent {
    @lost += 1
    return
  }

  @schedule(message, now, @conditions.max_delay)
  if @rng.below(100) < @conditions.duplicate_percent {
    @schedule(message, now, @conditions.max_delay * duplicate_delay_factor)
  }
}

// Removes and returns a message that has arrived by now, if there is one.
pub fn Network.next_arrival(edit self, now: Duration) -> Message? {
  claim every packet in @packets.items() { (old @packets).items().has(packet) }
  claim if result is some(message) {
    any packet in (old @packets).items() { packet.message == message }
  }

  if (try @packets.peek()).arrives > now { return none }
  (try @packets.pop(arrives_first)).message
}

fn Network.schedule(edit self, message: Message, now: Duration, max_delay: Duration) {
  arrives = now + Duration.from_ms(@rng.between(1, max_delay.ms()))
  @packets.push(Packet { arrives, message }, arrives_first)
}

fn arrives_first(a: Packet, b: Packet) -> Bool { a.arrives < b.arrives }
