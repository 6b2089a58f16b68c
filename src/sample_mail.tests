// Made-up mail that several modules' tests share.
import ./ledger { CustomerId, Event, Pair, ProviderId, Route }
import ./recipients { Recipient }

pub fn recipient_of(address: Str) -> Recipient {
  Recipient.parse(address) else panic("that's an address")
}

// One customer's pairs at one provider.
pub data Batch { customer: u32, blocked: Int, delivered: Int }

pub fn batch(customer: u32, blocked: Int = 0, delivered: Int = 0) -> Batch {
  Batch { customer, blocked, delivered }
}

pub fn pairs_of(batches: [Batch], minute: Int = 0) -> List<Pair> {
  batches.flat_map(it => {
    route = Route { customer: CustomerId(it.customer), provider: ProviderId(0) }
    delivery = Event { at: Moment.epoch() + 1m * minute, status: :delivered, route }
    block = Event { ..delivery, status: :bounced, verdict: :classified(:blocked_sender) }
    List.filled(it.blocked, Pair.new(block)) + List.filled(it.delivered, Pair.new(delivery))
  })
}
