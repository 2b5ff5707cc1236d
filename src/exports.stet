// Makes the version of a bundle that may be published.
part citing

import codec
import json { Json }
import sha256
import ./decisions { Decision, OnReferences }
import ./editing { Cut, Replacement }
import ./mentions { Kind, Mention }
import ./papers { Bundle, Document, Passage }
import ./register { Order, PersonId }
import ./review { Finding, Reviewer }

// Byte offsets in an original. `kind` says what was kept of the lines between them.
pub data Span { start: Size, end: Size, kind: Kind = :name }

pub fn span_of(mention: Mention) -> Span {
  Span { start: mention.start, end: mention.end, kind: mention.kind }
}

// What a release publishes, and which parts of the original it leaves out.
pub data Export { bundle: Bundle, hidden: Map<Passage, List<Span>> }

// `shown` is the people whose pseudonyms were put in.
pub type Draft {
  pub readonly export: Export,
  pub readonly queued: Int,
  pub readonly shown: Set<PersonId>,
  pub readonly orders: List<CitedOrder>,
}

// A queued mention is masked too, in case someone passes a draft on.
pub const mask = "[?]"

// This doesn't say whose a detail was.
pub const redaction = "[REDACTED]"

pub spec fn removed(findings: [Finding]) -> [Finding] {
  findings.filter(it => it.outcome is not :kept)
}

pub spec fn hidden_by(findings: [Finding]) -> [Span] {
  removed(findings).map(it => span_of(it.mention))
}

pub spec fn label_for(finding: Finding) -> [u8] {
  if finding.outcome is :redacted(_) { return "[REDACTED]".bytes }
  :replaced(id) = finding.outcome else return "[?]".bytes
  "[W".bytes + signed_decimal(id) + "]".bytes
}

pub spec fn cut_for(finding: Finding) -> Cut {
  mention = finding.mention
  Cut {
    start: mention.start,
    end: mention.end,
    text: label_for(finding) + mention.ending.bytes,
    kind: mention.kind,
  }
}

// Whether `redacted` is `text` with a pseudonym or a mask in place of each mention that isn't kept,
// and nothing else changed, and `hidden` says where those were.
pub spec fn is_redaction(text: Str, findings: [Finding], redacted: Str, hidden: [Span]) -> Bool {
  opaque

  gone = removed(findings)
  redacted.bytes == editing.with_cuts(text, 0, gone.map(it => cut_for(it)))
    and hidden == hidden_by(findings)
    and every it in gone {
      it.mention.end <= text.size and mentions.is_ending(it.mention.ending)
    }
}

pub spec fn Export.redacts(self, passage: Passage, text: Str, findings: [Finding]) -> Bool {
  @bundle.text_at(passage) is some(redacted)
    and @hidden.get(passage) is some(hidden)
    and is_redaction(text, findings, redacted, hidden)
}

fn replacement_for(finding: Finding) -> Replacement? {
  claim (result is none) == (finding.outcome is :kept)
  claim if result is some(it) {
    it.start == finding.mention.start
      and it.end == finding.mention.end
      and it.kind == finding.mention.kind
      and it.text.bytes == cut_for(finding).text
  }

  name: Text = match finding.outcome {
    :kept => return none
    :replaced(person) => register.pseudonym(person)
    :redacted(_) => redaction
    :queued(_) => mask
  }

  mention = finding.mention
  Replacement {
    start: mention.start,
    end: mention.end,
    text: name + mention.ending,
    kind: mention.kind,
  }
}

// A proof can only add up calls whose result is optional.
fn known_findings(
  reviewer: Reviewer,
  decided: [Decision],
  passage: Passage,
  text: Str,
) -> List<Finding>? {
  reviewer.findings(passage, text, decided)
}

spec fn queue_size(reviewer: Reviewer, decided: [Decision], passage: Passage, text: Str) -> Int {
  findings = known_findings(reviewer, decided, passage, text) else return 0
  findings.count(it => it.outcome is :queued(_))
}

spec fn gets_pseudonym(
  reviewer: Reviewer,
  decided: [Decision],
  passage: Passage,
  text: Str,
  person: PersonId,
) -> Bool {
  findings = known_findings(reviewer, decided, passage, text) else return false
  any it in findings { it.outcome == :replaced(person) }
}

fn add_shown(edit shown: Set<PersonId>, findings: [Finding]) {
  claim every id: PersonId {
    shown.has(id) == ((old shown).has(id) or any it in findings { it.outcome == :replaced(id) })
  }

  for finding in findings {
    if finding.outcome is :replaced(person) { shown.add(person) }
  }
}

// What a draft has hidden, queued and shown in its passages so far.
data Tally {
  hidden: Map<Passage, List<Span>> = Map(),
  queued: Int = 0,
  shown: Set<PersonId> = Set(),
}

// Returns `text` with its protected names and details replaced, and notes what it did.
fn Tally.redact(
  edit self,
  reviewer: Reviewer,
  decided: [Decision],
  passage: Passage,
  text: Str,
) -> Text {
  claim editing.breaks(result.bytes) == editing.breaks(text.bytes)
  claim @hidden.get(passage) is some(spans)
    and is_redaction(text, reviewer.findings(passage, text, decided), result, spans)
  claim every other: Passage {
    other == passage or @hidden.get(other) == (old @hidden).get(other)
  }

  claim @queued == old @queued + queue_size(reviewer, decided, passage, text)
  claim every id: PersonId {
    @shown.has(id) == ((old @shown).has(id) or gets_pseudonym(reviewer, decided, passage, text, id))
  }

  findings = reviewer.findings(passage, text, decided)
  replacements = findings.filter_map(finding => replacement_for(finding))
  @hidden[passage] = replacements.map(it => Span { start: it.start, end: it.end, kind: it.kind })

  // These steps keep the proof quick.
  prove editing.as_cuts(replacements) == removed(findings).map(it => cut_for(it))
  prove @hidden[passage] == hidden_by(findings)

  @queued += findings.count(finding => finding.outcome is :queued(_))
  add_shown(edit @shown, findings)
  editing.replace_all(text, replacements)
}

spec fn has_same_breaks(a: Document, b: Document) -> Bool {
  editing.breaks(a.text.bytes) == editing.breaks(b.text.bytes)
}

// `orders` is the orders that there are to cite, by id, lowest first.
pub fn Draft.new(
  reviewer: Reviewer,
  original: Bundle,
  decided: [Decision],
  orders: [(Int, Order)],
  on_references: OnReferences,
) -> Draft {
  // Every document is there, in its place, with the same pages and the same lines on each.
  claim result.export.bundle.documents.size == original.documents.size
  claim every at in 0..original.documents.size {
    has_same_breaks(result.export.bundle.documents[at], original.documents[at])
  }

  // Each title and text is its original, with just the mentions that aren't kept replaced.
  claim every passage: Passage {
    if original.text_at(passage) is some(text) {
      result.export.redacts(passage, text, reviewer.findings(passage, text, decided))
    }
  }

  // Every queued mention is counted, once.
  claim result.queued
    == queue_size(reviewer, decided, papers.bundle_title, original.title)
      + range_list(0, original.documents.size).sum(at => {
        queue_size(reviewer, decided, papers.title_of(at), original.documents[at].title)
          + queue_size(reviewer, decided, papers.text_of(at), original.documents[at].text)
      })

  // So a draft that can be approved has no queued mention, even in a title.
  claim every passage: Passage {
    if result.queued == 0 and original.text_at(passage) is some(text) {
      every it in reviewer.findings(passage, text, decided) { it.outcome is not :queued(_) }
    }
  }

  // Someone is shown just when a mention in a title or a text gets their pseudonym.
  claim every id: PersonId {
    result.shown.has(id)
      == (gets_pseudonym(reviewer, decided, papers.bundle_title, original.title, id)
        or any at, it in original.documents {
          gets_pseudonym(reviewer, decided, papers.title_of(at), it.title, id)
            or gets_pseudonym(reviewer, decided, papers.text_of(at), it.text, id)
        })
  }

  // Just their orders are cited, each without the mentions in its reference that aren't kept.
  claim cites_just(result.orders, orders, result.shown)
  claim every it in result.orders {
    it.hides(reviewer.findings(papers.references, it.original, on_references.of(it.id)))
  }

  var tally = Tally {}, documents = List<Document>()
  title = tally.redact(reviewer, decided, papers.bundle_title, original.title)
  for at, document in original.documents {
    invariant documents.size == at
    invariant every passage: Passage {
      if passage.document <= at and original.text_at(passage) is some(text) {
        so_far = Export { bundle: Bundle { title, documents }, hidden: tally.hidden }
        so_far.redacts(passage, text, reviewer.findings(passage, text, decided))
          and tally.queued >= queue_size(reviewer, decided, passage, text)
      }
    }

    documents.push(Document {
      title: tally.redact(reviewer, decided, papers.title_of(at), document.title),
      text: tally.redact(reviewer, decided, papers.text_of(at), document.text),
    })
  }

  Tally { hidden, queued, shown } = take tally
  export = Export { bundle: Bundle { title, documents }, hidden }
  Draft { export, queued, shown, orders: cite(reviewer, orders, on_references, shown) }
}

// Counsel approves a draft by this, so that what's released is what they read. A draft that cites
// nothing keeps the fingerprint that it had before there were citations.
pub fn Draft.fingerprint(self) -> Text {
  var contents = json.encode(@export.bundle)
  if not @orders.is_empty() { contents.add(json.encode(published(@orders))) }
  codec.hex(sha256.sha256(contents))
}

pub type Refusal = unresolved | changed

pub fn Draft.approve(self, approved_fingerprint: Str) -> Export {
  claim succeeds == (@queued == 0 and @fingerprint() == approved_fingerprint)
  claim if succeeds { identical(result, @export) }

  if @queued != 0 { fail Refusal.unresolved }
  if @fingerprint() != approved_fingerprint { fail Refusal.changed }
  @export
}
