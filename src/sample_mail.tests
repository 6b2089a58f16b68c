// Made-up mail that several modules' tests share.
import ./attempts { Attempt, Status }
import ./causes { Cause }
import ./intake { Intake }
import ./ledger { CustomerId, Event, Pair, ProviderId, Route }
import ./recipients { Recipient }
import ./rules { Rules }

pub const default_rules = Rules.default()

pub fn recipient_of(address: Str) -> Recipient {
  Recipient.parse(address) else panic("that's an address")
}

pub table Reply | text: Str                  | cause: Cause {
  unknown       | "550 5.1.1 User unknown"   | :bad_address
  full          | "452 Mailbox full"         | :full_mailbox
  slow          | "421 Too many connections" | :slowdown
  blocked       | "554 5.7.1 Go away"        | :blocked_sender
  disguised     | "550 5.1.1 Sender unknown" | :unclassified
  vague         | "Timed out"                | :unclassified
}

pub table Domain | text: Str        | provider: Str {
  gmail          | "gmail.com"      | "google"
  googlemail     | "googlemail.com" | "google"
  other          | "x.example"      | "x.example"
}

// These aren't in the order of their names, which is the order of ties.
pub type Customer = dune | acme | cobalt | birch

// A row of a log. Its time is in seconds from 1970.
pub data Row {
  second: Int = 0,
  message_id: Text,
  name: Text = "ann",
  domain: Domain = :other,
  customer: Customer = :acme,
  status: Status,
  reply: Text,
}

pub fn intake_of(rows: [Row]) -> Intake {
  var intake = Intake.new(default_rules)
  for row in rows {
    intake.add(Attempt {
      at: Moment.from_seconds(row.second),
      message_id: row.message_id,
      recipient: Recipient { name: row.name, domain: row.domain.text },
      customer: row.customer.name,
      provider: "",
      status: row.status,
      reply: row.reply,
    })
  }

  intake
}

// One customer's pairs at one provider.
pub data Batch { customer: u32, blocked: Int, delivered: Int }

pub fn batch(customer: u32, blocked: Int = 0, delivered: Int = 0) -> Batch {
  Batch { customer, blocked, delivered }
}

pub fn pairs_of(batches: [Batch], minute: Int = 0) -> List<Pair> {
  batches.flat_map(it => {
    route = Route { customer: CustomerId(it.customer), provider: ProviderId(0) }
    delivery = Event { at: Moment.epoch() + 1m * minute, status: :delivered, route }
    block = Event { ..delivery, status: :bounced, verdict: :classified(:blocked_sender) }
    List.filled(it.blocked, Pair.new(block)) + List.filled(it.delivered, Pair.new(delivery))
  })
}
