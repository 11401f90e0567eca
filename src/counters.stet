// What an observer counts during a run, for the report. No node knows any of it.
import ./frames { BlankCount, NodeId }
import ./nodes { Nodes }

// What was seen of one radio's queue.
pub data Congestion {
  peak: u32 = 0,
  seconds_full: Size = 0,  // seconds that ended with it full
  refusals: Size = 0,      // transfers that reached it while it was full
  no_room: Size = 0,       // its own readings that it had no room for
}

// A NodeId is a position in the lists.
pub data Counters {
  taken: List<Size>,  // each container's own readings, whether or not its radio had room
  congestion: List<Congestion>,
  missed_in_outages: Size = 0,  // readings that came due while their radio was switched off
  transfers_sent: Size = 0,
  acks_lost: Size = 0,
  blanks_made: BlankCount = 0,
  blanks_sent: Size = 0,
}

pub fn Counters.new(count: Size) -> Counters {
  Counters { taken: List.filled(count, 0), congestion: List.filled(count, Congestion {}) }
}

pub fn Counters.count_taken(edit self, id: NodeId, had_room: Bool) {
  @taken[id] += 1
  if not had_room { @congestion[id].no_room += 1 }
}

pub fn Counters.note_peak(edit self, id: NodeId, nodes: Nodes) {
  :radio(radio) = nodes.devices[id] else return
  @congestion[id].peak = max(@congestion[id].peak, u32(radio.queue.size))
}

// Called when a transfer reaches a node, before that node answers.
pub fn Counters.count_refusal_if_full(edit self, id: NodeId, nodes: Nodes) {
  if is_full(id, nodes) { @congestion[id].refusals += 1 }
}

// Called at the end of each second.
pub fn Counters.count_full_radios(edit self, present: [NodeId], nodes: Nodes) {
  for id in present {
    if is_full(id, nodes) { @congestion[id].seconds_full += 1 }
  }
}

fn is_full(id: NodeId, nodes: Nodes) -> Bool {
  nodes.devices[id] is :radio(radio) and radio.is_full()
}
