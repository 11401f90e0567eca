// The gateways' combined output. Lost acknowledgments make copies of a reading, and the copies may
// reach different gateways, so this is the one place that can weed them out.
import ./frames { NodeId, Reading, ReadingId, Seconds }

pub data Delivery { reading: Reading, gateway: NodeId, at: Seconds }

pub fn Delivery.delay(self) -> Int { @at - @reading.id.taken_at }

pub type Ledger {
  pub readonly deliveries: List<Delivery> = [],  // In the order of their first arrival.
  pub readonly copies_dropped: Size = 0,
  listed: Set<ReadingId> = Set(),
}
  // No reading is listed twice.
  claim every later in 0..@deliveries.size {
    every earlier in 0..later {
      @deliveries[earlier].reading.id != @deliveries[later].reading.id
    }
  }
  claim every delivery in @deliveries { @listed.has(delivery.reading.id) }
  claim every id in @listed { @deliveries.any(delivery => delivery.reading.id == id) }

pub fn Ledger.new() -> Ledger { Ledger {} }

pub fn Ledger.has(self, id: ReadingId) -> Bool {
  claim result == @deliveries.any(delivery => delivery.reading.id == id)

  @listed.has(id)
}

pub fn Ledger.record(edit self, delivery: Delivery) {
  claim @has(delivery.reading.id)
  claim if (old self).has(delivery.reading.id) {
    @deliveries == old @deliveries
  } else {
    @deliveries == old @deliveries + [delivery]
  }

  // Each arrival is either listed or counted as a copy.
  claim @deliveries.size + @copies_dropped == old @deliveries.size + old @copies_dropped + 1

  if @listed.add(delivery.reading.id) { @deliveries.push(delivery) } else { @copies_dropped += 1 }
}
