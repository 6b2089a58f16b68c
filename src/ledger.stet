// Keeps one entry for each message and recipient pair, whatever order its attempts come in.
import ./attempts { Status }
import ./catalog { ShapeId }
import ./causes { Cause, Verdict }
import ./recipients { Recipient }

// A pair is `delayed` if it was delivered, but also refused at least once.
pub type Outcome = delivered | delayed | waiting | bounced | expired

// Each customer and each provider has a number, so that millions of pairs needn't hold its name.
pub type CustomerId = distinct u32
pub type ProviderId = distinct u32
pub data Route { customer: CustomerId, provider: ProviderId }

// What the ledger needs to know of an attempt. Only a refusal has a shape and a verdict.
pub data Event {
  at: Moment,
  status: Status,
  route: Route,
  shape: ShapeId? = none,
  verdict: Verdict = :no_evidence,
}

// `ending` is the attempt that settles the pair's outcome, and `refusal` is the one that's blamed
// for its trouble.
pub type Pair {
  pub readonly first_tried: Moment,
  pub readonly ending: Event,
  pub readonly refusal: Event?,
}
  claim if @refusal is some(event) {
    event.status != :delivered
  } else {
    @ending.status == :delivered
  }

// A deferral never undoes a final status. Otherwise the later attempt wins, since a message that
// was accepted can still bounce, and one that bounced can be sent again.
fn ending_rank(event: Event) -> (Bool, Moment, Int) {
  (event.status != :deferred, event.at, Int(event.status))
}

// A bounce is blamed before any other refusal, and otherwise the latest is. But an expiry often
// says only that time ran out, and then the deferral before it says why.
fn blame_rank(event: Event) -> (Bool, Bool, Moment) {
  is_bare_expiry = event.status == :expired and event.verdict == :no_evidence
  (event.status == :bounced, not is_bare_expiry, event.at)
}

pub fn Pair.new(first: Event) -> Pair {
  claim result.first_tried == first.at

  refusal: Event? = if first.status == :delivered { none } else { first }
  Pair { first_tried: first.at, ending: first, refusal }
}

pub fn Pair.after(self, event: Event) -> Pair {
  claim result.first_tried == min(@first_tried, event.at)
  claim result.ending == @ending or result.ending == event
  claim result.refusal == @refusal or result.refusal == event
  claim (result.refusal is none) == (@refusal is none and event.status == :delivered)

  // A pair is left waiting only if all its attempts were deferred.
  claim (result.outcome() == :waiting) == (@outcome() == :waiting and event.status == :deferred)

  // Of two final statuses, the later one stands.
  claim if event.status != :deferred and event.at > @ending.at { result.ending == event }
  claim if @ending.status != :deferred and event.at < @ending.at { result.ending == @ending }

  ending = if ending_rank(event) > ending_rank(@ending) { event } else { @ending }
  is_blamed = event.status != :delivered
    and (@refusal is not some(blamed) or blame_rank(event) >= blame_rank(blamed))
  Pair {
    first_tried: min(@first_tried, event.at),
    ending,
    refusal: if is_blamed { event } else { @refusal },
  }
}

pub fn Pair.outcome(self) -> Outcome {
  match @ending.status {
    :delivered => if @refusal is none { :delivered } else { :delayed }
    :deferred => :waiting
    :bounced => :bounced
    :expired => :expired
  }
}

pub fn Pair.cause(self) -> Cause? {
  // Every pair has a cause, unless it was delivered with no trouble.
  claim (result is none) == (@outcome() == :delivered)

  @refusal.map(event => event.verdict.cause())
}

// A retry may go to another provider, and the trouble belongs to the one that refused.
pub fn Pair.route(self) -> Route { @refusal?.route else @ending.route }

spec fn are_settled_alike(one: Pair, other: Pair) -> Bool {
  one.outcome() == other.outcome()
    and one.ending.at == other.ending.at
    and (one.refusal is none) == (other.refusal is none)
}

// The order of a pair's rows doesn't change its outcome, and nor does a row that's logged twice.
pub proof fn outcome_ignores_order(pair: Pair, other: Pair, a: Event, b: Event) {
  claim are_settled_alike(Pair.new(a).after(b), Pair.new(b).after(a))
  claim are_settled_alike(pair.after(a).after(b), pair.after(b).after(a))
  claim Pair.new(a).after(a) == Pair.new(a) and pair.after(a).after(a) == pair.after(a)

  // No later attempt can bring out a difference.
  claim if are_settled_alike(pair, other) { are_settled_alike(pair.after(a), other.after(a)) }
}

pub type PairKey = distinct Text

// The first size says where the message's id ends, so two pairs can't share a key.
pub fn pair_key(message_id: Str, recipient: Recipient) -> PairKey {
  PairKey("{message_id.size}:{message_id}{recipient.name}@{recipient.domain}")
}

// Returns the message's id and the recipient's address.
fn split_key(key: Str) -> (Str, Str) {
  (digits, some(rest)) = key.cut(':') else panic("a key starts with its id's size")
  size = digits.to_int() else panic("a key starts with its id's size")
  (rest[..size], rest[size..])
}

// Two attempts have the same key exactly when they have the same message and recipient.
pub proof fn keys_tell_pairs_apart(id: Str, to: Recipient, other_id: Str, other_to: Recipient) {
  claim (pair_key(id, to) == pair_key(other_id, other_to)) == (id == other_id and to == other_to)
}

pub type Ledger { pub readonly pairs: Map<PairKey, Pair> = Map() }

pub fn Ledger.new() -> Ledger { Ledger {} }

pub spec fn Ledger.pair_after(self, key: PairKey, event: Event) -> Pair {
  if @pairs.get(key) is some(pair) { pair.after(event) } else { Pair.new(event) }
}

pub fn Ledger.record(edit self, key: PairKey, event: Event) {
  // A retry updates its own pair, and neither adds one nor touches another.
  claim if (old @pairs).get(key) is some(pair) {
    @pairs.get(key) == pair.after(event) and @pairs.size == (old @pairs).size
  } else {
    @pairs.get(key) == Pair.new(event) and @pairs.size == (old @pairs).size + 1
  }

  claim every other: PairKey { other == key or @pairs.get(other) == (old @pairs).get(other) }

  if edit @pairs.get(key) is some(pair) {
    pair = pair.after(event)
  } else {
    @pairs[key] = Pair.new(event)
  }
}

// Returns how many pairs blame each shape.
pub fn Ledger.blamed_shapes(self) -> Map<ShapeId, Int> {
  var blamed = Map<ShapeId, Int>()
  for _, pair in @pairs {
    if pair.refusal?.shape is some(shape) { blamed.increment(shape) }
  }

  blamed
}

// Returns all the recipients of each of these messages.
pub fn Ledger.recipients_of(self, message_ids: [Text]) -> Map<Text, List<Recipient>> {
  var by_message = Map.of(message_ids, id => (copy id, List<Recipient>()))
  for key, _ in @pairs {
    text = Text(key)
    (message_id, address) = split_key(text)
    edit recipients = by_message.get(message_id) else continue
    (name, some(domain)) = address.cut_last('@') else panic("a key ends with an address")
    recipients.push(Recipient { name, domain })
  }

  by_message
}
