// Takes a release through generated changes to the register and decisions by counsel. After each,
// the lines to be replaced have to be just those that a slow, plain model of the rules gives. The
// model remembers whose pseudonym went where, and shares only today's draft with the code.
import server/scenarios { TestClient }
import ./decisions { Decision }
import ./exposure { Exposure }
import ./fixtures
import ./mentions { Mention }
import ./papers { Passage }
import ./register { Order, Person, PersonId }
import ./review { Finding, Reviewer }
import ./scenes

table Witness | full: Str {
  daniel      | "Daniel Kowalski"
  irena       | "Irena Kowalski"
  noel        | "Noel Bishop"
}

table Variant | text: Str {
  nickname    | "Bluey"
  surname     | "Kowalski"
  titled      | "Mrs Kowalski"
}

table Detail | text: Str {
  file       | "1172"
  street     | "14 Kowalski St"
  town       | "Bishop"
}

table Phrase   | text: Str {
  full         | "Daniel Kowalski"
  titled       | "Mrs Kowalski"
  initial      | "I. Kowalski"
  nickname     | "Bluey"
  nicknamed    | "Bluey Kowalski"
  title_or_not | "Bishop Kowalski"
  plural       | "the Kowalskis"
  across_lines | "Mrs\n[7] Kowalski"
  quoted       | "[W2] said"
  address      | "14 Kowalski\n1172 St"
  numbered     | "Daniel\n1172 Kowalski"
  on_right     | "14 Kowal- 1172\nski St"
  filed        | "[REDACTED] 11/72 Noel Bishop"
}

table Separator | text: Str {
  word          | " met "
  line          | ".\n"
  page          | ".\n\u{c}"
  comma         | ", "
  space         | " "
}

type Step =
  | register(Witness)
  | protect(Witness)
  | add_or_remove(Witness, Variant)
  | add_or_remove_detail(Witness, Detail)
  | assign(mention: u8, to: Witness?)
  | approve

// A pseudonym in the latest release. `said` is counsel's last word on each part of it since then.
data Shown { passage: Passage, start: Size, end: Size, person: PersonId, said: List<Decision> = [] }

// `ids` has the id that each witness gets when they're registered. `cut_out` is the mentions that
// the latest release hid.
data Commission {
  original: Bundle,
  has_old_decisions: Bool = false,
  ids: List<PersonId> = [1, 2, 12],
  people: Map<PersonId, Person> = Map(),
  decided: List<Decision> = [],
  released: exports.Export? = none,
  shown: List<Shown> = [],
  cut_out: List<(Passage, Mention)> = [],
}

fn Commission.id(self, who: Witness) -> PersonId { @ids[Int(who)] }

fn Commission.findings(self) -> List<(Passage, Finding)> {
  reviewer = Reviewer(@people)
  @original.passages().flat_map(((passage, text)) => {
    reviewer.findings(passage, text, @decided).map(finding => (passage, finding))
  })
}

fn Commission.register(edit self, who: Witness) {
  if @people.has(@id(who)) { return }
  @people[@id(who)] = fixtures.person(who.full, protected: false)
}

fn Commission.assign(edit self, passage: Passage, finding: Finding, person: PersonId?) {
  var decision = fixtures.decision_on(Reviewer(@people), passage, finding.mention, person)
  if @has_old_decisions { decision = fixtures.as_old(decision) }
  @decided.push(decision)

  Mention { start, end, .. } = finding.mention
  for edit shown in @shown {
    if shown.passage != passage or end <= shown.start or shown.end <= start { continue }
    shown.said.retain(earlier => end <= earlier.start or earlier.end <= start)
    shown.said.push(decision)
  }
}

// Counsel first gives each queued mention to the first person whom it may mean.
fn Commission.approve(edit self) {
  for (passage, finding) in @findings() {
    if finding.outcome is :queued(people) { @assign(passage, finding, people[0]) }
  }

  draft = fixtures.draft_of(Reviewer(@people), @original, @decided)
  @released = draft.approve(draft.fingerprint())
  @cut_out = @findings().filter(it => it.1.outcome is not :kept).map(it => (it.0, it.1.mention))
  @shown.clear()
  for (passage, finding) in @findings() {
    :replaced(person) = finding.outcome else continue
    @shown.push(Shown { passage, start: finding.mention.start, end: finding.mention.end, person })
  }
}

fn Commission.apply(edit self, step: Step) {
  match step {
    :register(who) => @register(who)
    :protect(who) => {
      @register(who)
      @people[@id(who)].is_protected = true
    }
    :add_or_remove(who, variant) => {
      @register(who)
      edit person = @people[@id(who)]
      var variants: List<register.Name> = person.variants.filter(it => it != variant.text)
      if variants.size == person.variants.size { variants.push(variant.text) }
      person.variants = variants
    }
    :add_or_remove_detail(who, detail) => {
      @register(who)
      edit person = @people[@id(who)]
      var details: List<register.Detail> = person.details.filter(it => it != detail.text)
      if details.size == person.details.size { details.push(detail.text) }
      person.details = details
    }
    :assign(mention, to) => {
      if to is some(who) { @register(who) }
      all = @findings()
      if all.is_empty() { return }
      (passage, finding) = all[Int(mention) % all.size]
      @assign(passage, finding, to.map(who => @id(who)))
    }
    :approve => @approve()
  }
}

fn Commission.may_mean(self, finding: Finding) -> List<PersonId> {
  ids: List<PersonId> = match finding.outcome {
    :kept => []
    :redacted(people) | :queued(people) => people
    :replaced(person) => if finding.decision is none {
      finding.mention.candidates
    } else {
      [person]
    }
  }

  ids.filter(id => @people[id].is_protected)
}

// A passage's position in the bundle, a page, a line, and a person who's listed there.
type Entry = (Int, Int, Int, Int)

fn Commission.position(self, passage: Passage) -> Size {
  @original.passages().find_where(it => it.0 == passage) else panic("it's in the bundle")
}

fn Commission.entries(self, passage: Passage, offset: Size, people: [PersonId]) -> List<Entry> {
  at = @position(passage)
  pages = @original.passages()[at].1[..offset].split('\u{c}').map(page => page.count("\n") + 1)
  people.map(id => (Int(at), Int(pages.size), pages[pages.size - 1], Int(id)))
}

// Whether a mention has a letter or a digit at this offset. A name's digits are all in its margins,
// and a detail doesn't have the line numbers that it passed over.
fn has_sign_at(mention: Mention, text: Str, at: Size) -> Bool {
  if at < mention.start or mention.end <= at { return false }
  if not text[at].is_digit() { return text[at].is_letter() }
  :detail(numbers) = mention.kind else return false
  var number = at
  while text.get(number - 1)?.is_digit() == true { number -= 1 }
  if numbers.passed_on_right.has(text[..number].trim_end().size) { return false }
  line = text.bytes[..number].find_last_where(byte => byte is '\n' | '\u{c}') else return true
  numbers.own_on_left.has(number)
    or text.bytes[line..number].any(it => it.is_letter() or it.is_digit())
}

fn Commission.visible_mentions(self, findings: [(Passage, Finding)]) -> List<Entry> {
  var entries = List<Entry>()
  for (passage, finding) in findings {
    text = @original.passages()[@position(passage)].1
    for at in finding.mention.start..finding.mention.end {
      is_hidden = @cut_out.any(it => it.0 == passage and has_sign_at(it.1, text, at))
      if has_sign_at(finding.mention, text, at) and not is_hidden {
        entries.append(@entries(passage, finding.mention.start, @may_mean(finding)))
      }
    }
  }

  entries
}

fn Commission.wrong_pseudonyms(self, findings: [(Passage, Finding)]) -> List<Entry> {
  var entries = List<Entry>()
  for shown in @shown {
    here = findings
      .filter(((passage, it)) => {
        passage == shown.passage and it.mention.start < shown.end and shown.start < it.mention.end
      })
      .map(it => it.1)

    gives_another = here.any(it => it.outcome is :replaced(id) and id != shown.person)
    leaves_the_words = here.all(it => it.outcome is :kept)
    may_be_another = here.any(
      it => it.outcome is :queued(ids) | :redacted(ids) and ids.any(id => id != shown.person)
    )
    is_reassigned = shown.said.any(decision => decision.person != shown.person)
    if gives_another or leaves_the_words or may_be_another or is_reassigned {
      assignees = shown.said.filter_map(it => it.person).filter(id => @people[id].is_protected)
      people = [shown.person] + assignees + here.flat_map(it => @may_mean(it))
      entries.append(@entries(shown.passage, shown.end, people))
    }
  }

  entries
}

fn Commission.expected(self) -> List<Entry> {
  findings = @findings()
  Set.of(@visible_mentions(findings) + @wrong_pseudonyms(findings)).keys().sorted()
}

fn Commission.listed(self) -> List<Entry> {
  released = @released else panic("there's a release")
  @entries_on(exposure.find(Reviewer(@people), @original, @decided, released))
}

fn Commission.entries_on(self, lines: [Exposure]) -> List<Entry> {
  expect Set.of(lines.map(it => (it.document, it.field, it.page, it.line))).size == lines.size
  lines.flat_map(it => {
    at = @position(Passage { document: it.document, field: it.field })
    expect not it.people.is_empty()
    it.people.sorted().map(id => (Int(at), it.page, it.line, Int(id)))
  })
}

type Statement = List<(Phrase, Separator)> where 1 <= it.size <= 4
type Steps = List<Step> where it.size <= 30

fn bundle_of(title: Phrase, statement: Statement) -> Bundle {
  text = statement.map(((phrase, separator)) => phrase.text + separator.text).join("")
  Bundle { title: title.text, documents: [papers.Document { title: title.text, text }] }
}

test "whatever happens after a release, just the lines that are now wrong are listed" (
  title: Phrase,
  statement: Statement,
  details: Set<(Witness, Detail)>,
  before: Steps,
  after: Steps,
) {
  var commission = Commission {
    original: bundle_of(title, statement),
    has_old_decisions: each(false, true),
  }

  commission.apply(:protect(:daniel))
  if each(false, true) {
    for (who, detail) in details { commission.apply(:add_or_remove_detail(who, detail)) }
  }

  for step in before { commission.apply(step) }
  for step in [Step.approve] + after {
    commission.apply(step)
    listed = commission.listed()
    expect listed == commission.expected()
    if step is :approve { expect listed.is_empty() }
  }
}

fn Commission.expect_assignments_hold(self) {
  findings = @findings()
  for at, decision in @decided {
    Decision { passage, start, end, .. } = decision
    person = decision.person else continue
    if @decided[at + 1..].any(it => it.passage == passage and it.start < end and start < it.end) {
      continue
    }

    expect findings.any(((place, it)) => {
      place == passage
        and it.mention.start <= start
        and end <= it.mention.end
        and it.mention.candidates.has(person)
        and (it.outcome is not :kept or not @people[person].is_protected)
    })
  }
}

test "whatever happens, words that counsel last assigned are in one mention of that person" (
  title: Phrase,
  statement: Statement,
  variants: Set<(Witness, Variant)>,
  details: Set<(Witness, Detail)>,
  steps: Steps,
) {
  var commission = Commission {
    original: bundle_of(title, statement),
    has_old_decisions: each(false, true),
  }

  changes = variants.keys().map(((who, variant)) => Step.add_or_remove(who, variant))
    + details.keys().map(((who, detail)) => Step.add_or_remove_detail(who, detail))
  for step in changes + steps + changes {
    places = commission.findings().map(((_, it)) => (it.mention.start, it.mention.end))
    commission.apply(step)
    commission.expect_assignments_hold()

    // Or the decision would lapse as soon as it was made.
    if step is :assign(_, some(who)) and variants.any(it => it.0 == who) {
      expect commission.findings().map(((_, it)) => (it.mention.start, it.mention.end)) == places
    }
  }
}

// The rest takes the same steps through the server's routes. There's a model for each bundle, and
// they all have the same register. `orders` has the people whom each order names, and `cited`
// the orders that each bundle's latest release cites.
data Hearing {
  cass: TestClient,
  bundles: Map<Text, Commission> = Map(),
  ids: Map<Witness, PersonId> = Map(),
  orders: List<List<PersonId>> = [],
  cited: Map<Text, List<Int>> = Map(),
}

fn Hearing.orders_to_cite(self, bundle: Str) -> List<Int> {
  outcomes = @bundles[bundle].findings().map(it => it.1.outcome)
  var ids = List<Int>()
  for at, people in @orders {
    if people.any(person => outcomes.has(:replaced(person))) { ids.push(at + 1) }
  }

  ids
}

fn cited_in(reply: scenarios.Reply) -> List<Int> {
  json.decode<List<PublishedOrder>>(reply.json_at("orders")).map(it => it.id)
}

fn Hearing.apply_to_models(edit self, step: Step) {
  for id in @bundles.keys() { @bundles[id].apply(step) }
}

fn Hearing.register(edit self, who: Witness) -> PersonId {
  if @ids.get(who) is some(id) { return id }
  id = scenes.register(@cass, who.full, protected: false).int_at("id")
  @ids[who] = id
  for bundle in @bundles.keys() { @bundles[bundle].ids[Int(who)] = id }
  @apply_to_models(:register(who))
  id
}

fn Hearing.order(edit self, witnesses: [Witness]) {
  people = witnesses.map(who => @register(who))
  @orders.push(people)
  expect scenes.order(@cass, people).int_at("id") == @orders.size
  for who in witnesses { @apply_to_models(:protect(who)) }
}

// Unlike `scenes.assign_each`, this also checks that a page of mentions starts where it should.
fn Hearing.assign(self, bundle: Str, position: Int, person: PersonId?) {
  mention = @cass.get("/bundles/{bundle}/mentions?skip={position}&limit=1").text_at("mentions.0.id")
  expect scenes.assign(@cass, "/bundles/{bundle}", mention, person).status() == 204
}

fn Hearing.approve(edit self, bundle: Str) {
  (path, findings) = ("/bundles/{bundle}", @bundles[bundle].findings())
  for position, (_, finding) in findings {
    :queued(people) = finding.outcome else continue
    waiting = findings[position..].count(it => it.1.outcome is :queued(_))
    expect @cass.get("{path}/queue").int_at("total") == waiting
    expect scenes.approve(@cass, path).text_at("error") == "unresolved"
    @assign(bundle, position, people[0])
  }

  (earlier, reply) = (@bundles[bundle].released, scenes.approve(@cass, path))
  @bundles[bundle].apply(:approve)
  cited = @orders_to_cite(bundle)
  is_same = @bundles[bundle].released == earlier and @cited[bundle] == cited
  @cited[bundle] = cited
  expect reply.status() == if is_same { 409 } else { 201 }
  expect @cass.get("{path}/export").status() == 200
}

fn Hearing.apply(edit self, bundle: Str, step: Step) {
  match step {
    :register(who) => _ = @register(who)
    :protect(who) => @order([who])
    :add_or_remove(who, variant) => {
      id = @register(who)
      has_it = @bundles[bundle].people[id].variants.any(it => it == variant.text)
      field = if has_it { "remove_variants" } else { "add_variants" }
      body = json.object().put(field, [copy variant.text]).finish()
      expect @cass.patch("/people/{id}", body).status() == 200
      @apply_to_models(step)
    }
    :add_or_remove_detail(who, detail) => {
      id = @register(who)
      reply = if @bundles[bundle].people[id].details.any(it => it == detail.text) {
        scenes.remove_detail(@cass, id, detail.text)
      } else {
        scenes.add_detail(@cass, id, detail.text)
      }

      expect reply.status() == 200
      @apply_to_models(step)
    }
    :assign(mention, to) => {
      person = to.map(who => @register(who))
      count = @bundles[bundle].findings().size
      if count > 0 { @assign(bundle, Int(mention) % count, person) }
      @bundles[bundle].apply(step)
    }
    :approve => @approve(bundle)
  }
}

// The entries on each line that lists one of these people.
fn Commission.expected_for(self, people: [PersonId]) -> List<Entry> {
  if @released is none { return [] }
  all = @expected()
  all.filter(((at, page, line, _)) => people.any(id => all.has((at, page, line, Int(id)))))
}

data Affected is Json { bundle: Text, document: Size, lines: List<Exposure> }

fn Hearing.check_list(self, path: Str, people: [PersonId]) {
  affected = json.decode<List<Affected>>(@cass.get(path).json_at("replacements"))
  expect affected.all(it => it.lines.all(line => line.document == it.document))
  for id, model in @bundles {
    lines = affected.filter(it => it.bundle == id).flat_map(it => it.lines)
    expect model.entries_on(lines) == model.expected_for(people)
  }
}

fn Hearing.check(self) {
  @check_list("/replacements", @ids.values())
  for at, people in @orders { @check_list("/orders/{at + 1}/replacements", people) }
  for id, model in @bundles {
    expect cited_in(@cass.get("/bundles/{id}/draft")) == @orders_to_cite(id)
    reply = @cass.get("/bundles/{id}/export")
    match model.released {
      none => expect reply.text_at("error") == "not_approved"
      some(export) if model.expected().is_empty() =>
        expect json.decode<Bundle>(reply.body) == export.bundle and cited_in(reply) == @cited[id]
      some(_) => expect reply.status() == 409 and reply.text_at("error") == "needs_replacement"
    }
  }
}

type Action = on_first(Step) | on_second(Step) | joint_order(Witness, Witness)
type Actions = List<Action> where it.size <= 10

test "each order's list and each export's refusal agree with the model" (
  originals: [(Phrase, Statement); 2],
  before: Actions,
  after: Actions,
) with scenarios {
  set_time_limit(5m)
  scenes.with_server(() => {
    var hearing = Hearing { cass: scenes.counsel() }
    for (title, statement) in originals {
      original = bundle_of(title, statement)
      id = hearing.cass.post("/bundles", scenes.quoting(json.encode(original))).text_at("id")
      hearing.bundles[id] = Commission { original }
    }

    hearing.order([:daniel])
    ids = hearing.bundles.keys()
    releases: List<Action> = [:on_first(:approve), :on_second(:approve)]
    last_orders: List<Action> = [:on_first(:protect(:noel)), :on_first(:protect(:irena))]
    for action in before + releases + after + last_orders {
      match action {
        :on_first(step) => hearing.apply(ids[0], step)
        :on_second(step) => hearing.apply(ids[1], step)
        :joint_order(one, other) => hearing.order([one, other])
      }

      hearing.check()
    }

    scenes.restart()
    hearing.check()
  })
}

test "a release that was saved without citations is served, and cites nothing" {
  var saved = State {}
  (by, at) = ("cass", Moment.epoch())
  names: List<register.Name> = ["Daniel Kowalski", "Irena Papas"]
  for i, name in names { saved.people.insert(i + 1, fixtures.person(name)) }

  saved.orders.insert(1, Order { reference: "Direction 3", people: [2], by, at })
  saved.orders.insert(2, Order { reference: "Direction 7", people: [1, 2], by, at })
  document = papers.Document { title: "Statement", text: "Daniel Kowalski met Irena Papas." }
  bundle = Bundle { title: "Exhibit 1", documents: [document] }
  saved.submissions.insert("b", state.Submission { bundle, by, at })
  saved.releases.insert(("b", 1), Release {
    export: draft_of(saved, "b").export,
    fingerprint: "",
    by,
    at,
  })

  served = export_of(saved, "b")
  expect served.documents.map(it => it.text) == ["[W1] met [W2]."] and served.orders.is_empty()
  expect draft_of(saved, "b").orders.map(it => it.id) == [1, 2]
}
