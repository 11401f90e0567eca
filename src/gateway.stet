// The rules that each gateway follows. It has no queue, so every backlog slopes down toward it.
import ./frames { Ack, Advert, Beacon, NodeId, Seconds, Transfer }
import ./ledger { Delivery, Ledger }

pub type Gateway { pub readonly id: NodeId, next_beacon_number: Size = 0 }

pub fn Gateway.new(id: NodeId) -> Gateway { Gateway { id } }

fn Gateway.advert(self) -> Advert {
  claim result.from == @id
    and result.role is :gateway
    and result.readings == 0
    and result.blanks == 0

  Advert { from: @id, role: :gateway, readings: 0 }
}

// A gateway has mains power, so it sends a beacon every second. That lets a radio regain trust in
// the link quickly after a run of losses.
pub fn Gateway.beacon(edit self) -> Beacon {
  claim result.advert == @advert()

  beacon = Beacon { advert: @advert(), number: @next_beacon_number }
  @next_beacon_number += 1
  beacon
}

// Acknowledges every transfer, even a copy, since its sender would otherwise keep it for ever.
pub fn Gateway.receive(self, transfer: Transfer, now: Seconds, edit ledger: Ledger) -> Ack {
  claim ledger.has(transfer.reading.id)

  // A first arrival is listed just as it came, with this gateway and this time. A copy adds
  // nothing.
  claim ledger.deliveries
    == if (old ledger).has(transfer.reading.id) {
      old ledger.deliveries
    } else {
      old ledger.deliveries + [Delivery { reading: transfer.reading, gateway: @id, at: now }]
    }

  claim result.to == transfer.from and result.ticket == transfer.ticket
  claim result.advert == @advert()

  ledger.record(Delivery { reading: transfer.reading, gateway: @id, at: now })
  Ack { advert: @advert(), to: transfer.from, ticket: transfer.ticket }
}
