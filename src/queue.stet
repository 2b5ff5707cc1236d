// The routes by which counsel sees the mentions in a bundle or an order's reference, and says whom
// they mean.
import codec
import error
import json { Json }
import sha256
import server/http { Request, Response }
import server/saved_state { Tx }
import server/verbs { Verbs }
import ./access { Counsel, Officer }
import ./decisions { Decision }
import ./mentions { Mention }
import ./paging { PageSize }
import ./papers { Field, Passage }
import ./register { PersonId }
import ./review { Finding, Reviewer }
import ./state { database, State }

pub fn add_routes(edit router: http.Router<Text>) {
  router.read("GET /bundles/:id/mentions", list_mentions)
  router.read("GET /bundles/:id/queue", list_queue)
  router.write("POST /bundles/:id/decisions", decide_in_bundle)
  router.read("GET /orders/:id/mentions", list_in_order)
  router.write("POST /orders/:id/decisions", decide_in_order)
}

// Something that has mentions for counsel to decide.
trait Source {
  // Calls `visit` on each of its mentions, in order, with the text that it's in.
  each_finding(self, state: State, reviewer: Reviewer, visit: fn(Passage, Str, Finding))
    fails error.Error

  unknown_mention(self) -> error.Error
  save(self, edit state: State, edit tx: Tx, made: [Decision])
}

data InBundle { id: Text }

InBundle is Source {
  fn each_finding(self, state: State, reviewer: Reviewer, visit: fn(Passage, Str, Finding))
      fails error.Error {
    (bundle, decided) = (state.original(@id), state.decisions_on(@id))
    for (passage, text) in bundle.passages() {
      for finding in reviewer.findings(passage, text, decided) { visit(passage, text, finding) }
    }
  }

  fn unknown_mention(self) -> error.Error {
    error.conflict(
      "A mention isn't in this bundle, or its candidates have changed. Read the queue again.",
      code: "unknown_mention",
    )
  }

  fn save(self, edit state: State, edit tx: Tx, made: [Decision]) {
    for decision in made {
      state.decisions.insert((@id, state.decisions.count_under(@id) + 1), decision)
    }

    tx.log_after_commit("{tx.user_id} decided mentions in bundle {@id}")
  }
}

data InOrder { id: Int }

InOrder is Source {
  fn each_finding(self, state: State, reviewer: Reviewer, visit: fn(Passage, Str, Finding))
      fails error.Error {
    (passage, text) = (papers.references, error.found(state.orders.get(@id)).reference)
    decided = state.order_decisions.all().under(@id).values()
    for finding in reviewer.findings(passage, text, decided) { visit(passage, text, finding) }
  }

  fn unknown_mention(self) -> error.Error {
    error.conflict(
      "A mention isn't in this order, or its candidates have changed. Read it again.",
      code: "unknown_mention",
    )
  }

  fn save(self, edit state: State, edit tx: Tx, made: [Decision]) {
    for decision in made {
      state.order_decisions.insert((@id, state.order_decisions.count_under(@id) + 1), decision)
    }

    tx.log_after_commit("{tx.user_id} decided mentions in order {@id}")
  }
}

// The id changes along with the candidates, so counsel can't rule out anyone they weren't shown.
// It leaves out one whom counsel has just added by naming them, so that a slip can be corrected.
fn mention_id(passage: Passage, finding: Finding, reviewer: Reviewer) -> Text {
  mention = finding.mention
  added = if finding.decision is some(it) and it.person is some(id) and not it.considered.has(id) {
    some(id)
  } else {
    none
  }

  candidates =
    mention.candidates.filter(id => id != added).map(id => (id, reviewer.protected.has(id)))
  hash = codec.hex(sha256.sha256("{mention.end} {candidates}")[..4])
  "{passage.document}-{passage.field.name}-{mention.start}-{hash}"
}

type Kind = name | detail
type Status = kept | replaced | queued
data Candidate is Json { id: PersonId, name: Text, note: Text, protected: Bool }
data DecisionView { person: PersonId?, by: Text, at: Moment }
DecisionView is Json { writes_null = true }

data MentionView is Json {
  id: Text,
  kind: Kind,
  document: Size,
  field: Field,
  page: Int,
  line: Int,
  before: Text,
  text: Text,
  after: Text,
  candidates: List<Candidate>,
  status: Status,
  pseudonym: Text?,
  decision: DecisionView?,
}

const context_bytes = 120

fn view(state: State, id: Str, passage: Passage, text: Str, finding: Finding) -> MentionView {
  Finding { mention, location, outcome, decision } = finding
  MentionView {
    id,
    kind: if mention.kind is :name { :name } else { :detail },
    document: passage.document,
    field: passage.field,
    page: location.page,
    line: location.line,
    before: text[..mention.start].last_bytes(context_bytes),
    text: text[mention.start..mention.end],
    after: text[mention.end..].first_bytes(context_bytes),
    candidates: mention.candidates.map(candidate => {
      person = state.people.get(candidate) else panic("a candidate is in the register")
      Candidate {
        id: candidate,
        name: person.name,
        note: person.note,
        protected: person.is_protected,
      }
    }),
    status: match outcome {
      :kept => :kept
      :replaced(_) | :redacted(_) => :replaced
      :queued(_) => :queued
    },
    pseudonym: if outcome is :replaced(person) { register.pseudonym(person) } else { none },
    decision: decision.map(it => DecisionView { person: it.person, by: it.by, at: it.at }),
  }
}

// Mentions aren't stored, so a page of them is chosen by position.
data Window is http.Query { skip: Size = 0, limit: PageSize = 200 }
data Mentions is Json { total: Int, mentions: List<MentionView> }

fn page_of(state: State, source: any Source, window: Window, only_queued: Bool) -> Mentions {
  reviewer = state.reviewer()
  var total = 0, mentions = List<MentionView>()
  source.each_finding(state, reviewer, (passage, text, finding) => {
    if only_queued and finding.outcome is not :queued(_) { return }
    if total >= window.skip and mentions.size < window.limit {
      mentions.push(view(state, mention_id(passage, finding, reviewer), passage, text, finding))
    }

    total += 1
  })

  Mentions { total, mentions }
}

fn list_mentions(_: Officer, request: Request, id: Str, window: Window) -> Mentions {
  database.read(request, state => page_of(state, InBundle { id }, window, only_queued: false))
}

fn list_queue(_: Officer, request: Request, id: Str, window: Window) -> Mentions {
  database.read(request, state => page_of(state, InBundle { id }, window, only_queued: true))
}

fn list_in_order(_: Officer, request: Request, id: Int, window: Window) -> Mentions {
  database.read(request, state => page_of(state, InOrder { id }, window, only_queued: false))
}

// `person` has to be sent, and is null for someone who isn't in the register.
type MentionIds = List<Text> where 1 <= it.size <= 1_000
data Assignment is Json { mentions: MentionIds, person: PersonId?? }

// The searching is done before the change, so that other writers don't wait for it. The register
// may change meanwhile, but each decision records whom it considered.
fn decide(
  counsel: Counsel,
  request: Request,
  source: any Source,
  assignment: Assignment,
) -> Response {
  person = error.check_field("person", assignment.person, "is needed, or null for someone else")
  wanted = Set.of(assignment.mentions)
  chosen = database.read(request, state => {
    reviewer = state.reviewer()
    var found = List<(Passage, Mention, List<PersonId>)>()
    source.each_finding(state, reviewer, (passage, _, finding) => {
      if not wanted.has(mention_id(passage, finding, reviewer)) { return }
      considered = decisions.considered(finding.mention, person, reviewer.protected)
      found.push((passage, finding.mention, considered))
    })

    found
  })

  database.write(request, counsel.caller, (state, tx) => {
    if person is some(assignee) and not state.people.has(assignee) {
      fail error.bad_request("That person isn't in the register.", code: "unknown_person")
    }

    if chosen.size != wanted.size { fail source.unknown_mention() }

    made = chosen.map(((passage, mention, considered)) => Decision {
      passage,
      start: mention.start,
      end: mention.end,
      person,
      considered,
      by: tx.user_id,
      at: tx.now,
      is_plural: mention.is_plural(),
      kind: mention.kind,
    })

    source.save(edit state, edit tx, made)
    http.empty(204)
  })
}

fn decide_in_bundle(
  counsel: Counsel,
  request: Request,
  id: Str,
  assignment: Assignment,
) -> Response {
  decide(counsel, request, InBundle { id }, assignment)
}

fn decide_in_order(
  counsel: Counsel,
  request: Request,
  id: Int,
  assignment: Assignment,
) -> Response {
  decide(counsel, request, InOrder { id }, assignment)
}
