import ./store

// Sends replies numbered 0 to 999, and returns the numbers in the order that they arrive.
fn Network.carry_a_thousand(edit self) -> List<Int> {
  for id in 0..1000 { @send(:node(0), :to_driver(:decided(id))) }

  var arrived = List<Int>()
  while @next() is some(:arrival(:to_driver(:decided(id)))) { arrived.push(id) }
  arrived
}

test "with no faults, each message arrives once and in order" {
  var network = Network(Faults {}, random.new(1))
  expect network.carry_a_thousand() == List.filled_by(1000, id => id)
  expect network.now == latency and network.traffic == Traffic { sent: 1000 }
}

test "messages are lost, repeated and overtaken at about the rates asked for" {
  var network = Network(Faults { loss: 50, repeats: 20, lag: 40 }, random.new(1))
  arrived = network.carry_a_thousand()
  Traffic { lost, repeated, lagged, .. } = network.traffic
  expect 450 < lost < 550 and 70 < repeated < 130 and 160 < lagged < 240
  expect arrived.size == 1000 - lost + repeated and Set.of(arrived).size == 1000 - lost
  expect not arrived.is_sorted()
}

test "what a node sends to itself doesn't use the network" {
  var network = Network(Faults { loss: 99 }, random.new(1))
  network.send(:node(3), :to_node(3, :lock(0, store.Locker { transaction: 0, coordinator: 3 })))
  expect network.next() is some(:arrival(_)) and network.now == 0 and network.traffic == Traffic {}
}
