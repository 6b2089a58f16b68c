const names: List<Text> = ["acme", "birch", "cobalt", "dune"]

fn unexplained(text: Str) -> Shape { Shape { text, verdict: :no_evidence } }

fn templates_of(texts: [Text]) -> List<Text> {
  Set.of(generalize(texts.map(text => unexplained(text))).map(shape => shape.text)).keys()
}

test "a word with four values is learned, and one with three isn't" {
  texts = names.map(name => "550 account {name} is on hold")
  expect templates_of(texts) == ["550 account <*> is on hold"]
  expect templates_of(texts[..3]) == texts[..3]
}

test "words that vary together are learned" {
  texts = names.map(name => "550 mail for {name} {name}son is held here")
  expect templates_of(texts) == ["550 mail for <*> <*> is held here"]
}

test "words that vary independently are learned" {
  texts = names.flat_map(a => ["w", "x", "y", "z"].map(b => "550 mail from {a} to {b} is held"))
  expect templates_of(texts) == ["550 mail from <*> to <*> is held"]
}

test "a word is learned though other wordings have the same length and code" {
  wordings: List<Text> = [
    "554 Account <*> is on hold today",
    "554 Customer <*> has sent too much",
    "554 List <*> was closed by staff",
    "554 Tenant <*> must call our desk",
  ]
  texts = wordings.flat_map(wording => names.map(name => wording.replace("<*>", name)))
  expect templates_of(texts) == wordings
}

test "a template keeps its codes, and most of its words" {
  coded = ["5.0.0", "5.3.0", "5.4.0", "5.5.0"].map(code => "550 {code} not taken here today")
  short = names.map(name => "550 no {name}")
  expect templates_of(coded + short) == coded + short
}

test "a wording with another verdict isn't merged" {
  full = Shape { text: "550 the mailbox is full", verdict: :classified(:full_mailbox) }
  templates = generalize([full] + names.map(name => unexplained("550 the mailbox is {name}")))
  expect templates[0] == full and templates[1].text == "550 the mailbox is <*>"
}

type Word = Int where 0 <= it <= 5

test "a template only masks words, and the order of the shapes doesn't matter" (
  choices: List<(Word, Word, Bool)>,
) {
  words = names + ["elm", "fir"]
  shapes = choices.map(((a, b, is_conflicting)) => Shape {
    text: "550 mail from {words[a]} to {words[b]} is held",
    verdict: if is_conflicting { :conflicting } else { :no_evidence },
  })

  templates = generalize(shapes)
  expect generalize(shapes.reversed()) == templates.reversed()
  for at, shape in shapes {
    kept = templates[at].text.words().list()
    for position, word in shape.text.words().list() {
      expect kept[position] == word or kept[position] == "<*>"
    }
  }
}

type Width = Int where 1 <= it <= 6

test "four replies that differ in one word are never left apart, whatever is beside them" (
  senders: Width,
  wordings: Width,
  missing: List<(Word, Word)>,
) {
  words = names + ["elm", "fir"]
  form = each("550 FROM is HOW", "550 HOW FROM is HOWish and HOWer", "550 mail of FROM is HOW now")
  var texts = List<Text>()
  for sender in 0..senders {
    for wording in 0..wordings {
      if missing.any(((a, b)) => a == sender and b == wording) { continue }
      texts.push(form.replace("FROM", words[sender]).replace("HOW", words[wording]))
    }
  }

  var alike = Map<Text, Int>()
  for text in templates_of(texts).filter(text => not text.contains("<*>")) {
    parts = text.words().list()
    for at in 0..parts.size { alike.increment("{parts[..at]} {parts[at + 1..]}") }
  }

  expect alike.all((_, count) => count < 4)
}
