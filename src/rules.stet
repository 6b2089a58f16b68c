// The team's rules: which phrases point to which cause, and which domains are one provider.
import unicode
import ./causes { Cause, KnownCause }
import ./phrases { Phrases }

const default_file: [u8] = embed "../default.rules"

pub type Rules {
  pub readonly phrases: Phrases = Phrases.new(),
  provider_by_domain: Map<Text, Text> = Map(),
}

pub data BadRule { line: Int, reason: Text }

pub fn Rules.default() -> Rules {
  Rules.parse(default_file.utf8_lossy()) catch _ { panic("default.rules is valid") }
}

pub fn Rules.parse(text: Str) -> Rules {
  var rules = Rules {}
  for index, untrimmed in text.trim_prefix("\u{feff}").lines() {
    rule = untrimmed.trim()
    if not rule.is_empty() and not rule.starts_with("#") { rules.add(rule, line: index + 1) }
  }

  rules
}

fn Rules.add(edit self, rule: Str, line: Int) {
  (head, some(body)) = rule.cut(':') else fail BadRule { line, reason: "expected CAUSE: PHRASE" }
  if head.trim().strip_prefix("provider ") is some(name) {
    return @add_provider(unicode.lower_simple(name.trim()), body, line)
  }

  cause = parse_cause(head.trim()) else fail BadRule {
    line,
    reason: "expected bad_address, full_mailbox, slowdown, blocked_sender or provider NAME",
  }

  if not @phrases.add(body.trim(), :cause(cause)) {
    fail BadRule { line, reason: "the phrase has no words" }
  }
}

fn parse_cause(name: Str) -> KnownCause? { KnownCause.of(try Cause.from_name(name)) }

fn Rules.add_provider(edit self, name: Str, list: Str, line: Int) {
  domains = unicode.lower_simple(list).replace(",", " ")
  if domains.is_blank() { fail BadRule { line, reason: "the provider has no domains" } }
  for domain in domains.words() {
    owner = @provider_by_domain.get_or_insert(domain, name)
    if owner != name {
      fail BadRule { line, reason: "{domain} already belongs to {owner}" }
    }
  }
}

// `logged` is the provider that the log gives, which may be empty.
pub fn Rules.provider(self, logged: Str, recipient_domain: Str) -> Text {
  name = unicode.lower_simple(if logged.is_empty() { recipient_domain } else { logged })
  @provider_by_domain.get(name) else name
}
