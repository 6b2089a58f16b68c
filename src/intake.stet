// Gathers attempts as they're read, into a ledger of pairs and a catalog of replies.
import ./attempts { Attempt }
import ./catalog { Catalog }
import ./diagnosis
import ./ledger { CustomerId, Event, Ledger, PairKey, ProviderId, Route }
import ./rules { Rules }

pub data Period { first: Moment, last: Moment }

// Numbers each name by when it was first seen.
type Names { seen: Map<Text, ()> = Map() }

fn Names.id(edit self, name: Str) -> u32 { u32(@seen.position_or_insert(name, ())) }

fn Names.name(self, id: u32) -> Str { @seen.key_at(id) }

pub type Intake {
  rules: Rules,
  pub readonly attempts: Int = 0,
  pub readonly bad_rows: Size = 0,
  pub readonly period: Period? = none,
  pub readonly ledger: Ledger = Ledger.new(),
  pub readonly catalog: Catalog = Catalog.new(),
  customers: Names = Names {},
  providers: Names = Names {},
}

pub fn Intake.new(take rules: Rules) -> Intake { Intake { rules } }

pub fn Intake.customer_name(self, customer: CustomerId) -> Str { @customers.name(u32(customer)) }

pub fn Intake.provider_name(self, provider: ProviderId) -> Str { @providers.name(u32(provider)) }

pub fn Intake.add_bad_rows(edit self, count: Size) { @bad_rows += count }

pub fn Intake.add(edit self, attempt: Attempt) {
  spec key = ledger.pair_key(attempt.message_id, attempt.recipient)

  // The attempt goes to its own pair, with its time, its status and its reply's verdict.
  claim any event: Event {
    stands_for(event, attempt, @rules)
      and @ledger.pairs.get(key) == (old @ledger).pair_after(key, event)
  }

  claim every other: PairKey {
    other == key or @ledger.pairs.get(other) == (old @ledger).pairs.get(other)
  }

  at = attempt.at
  @attempts += 1
  @period = Period { first: min(@period?.first else at, at), last: max(@period?.last else at, at) }

  provider = @rules.provider(attempt.provider, attempt.recipient.domain)
  route = Route {
    customer: CustomerId(@customers.id(attempt.customer)),
    provider: ProviderId(@providers.id(provider)),
  }

  var event = Event { at, status: attempt.status, route }
  if attempt.status != :delivered {
    found = diagnosis.diagnose(attempt.reply, attempt.recipient, @rules)
    event.shape = @catalog.add(found, at, attempt.message_id)
    event.verdict = found.verdict
  }

  @ledger.record(ledger.pair_key(attempt.message_id, attempt.recipient), event)
}

spec fn stands_for(event: Event, attempt: Attempt, rules: Rules) -> Bool {
  event.at == attempt.at
    and event.status == attempt.status
    and (attempt.status == :delivered
      or event.verdict == diagnosis.diagnose(attempt.reply, attempt.recipient, rules).verdict)
}
