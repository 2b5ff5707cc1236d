// The protection orders that a draft cites for its pseudonyms.
part of exports

// `reference` is what may be published, which is the `original` without its `hidden` spans.
pub data CitedOrder { id: Int, reference: Text, original: Text, hidden: List<Span> }

pub data PublishedOrder { id: Int, reference: Text }
pub PublishedOrder is Json

pub fn published(orders: [CitedOrder]) -> List<PublishedOrder> {
  orders.map(it => PublishedOrder { id: it.id, reference: it.reference })
}

// A reference such as "Re Kowalski" would tell a reader who is behind a pseudonym. Counsel can't
// decide its mentions, so the doubtful ones are hidden too. None gets a pseudonym, since that would
// have its own orders to cite.
fn CitedOrder.new(reviewer: Reviewer, id: Int, original: Str) -> CitedOrder {
  hidden = reviewer.findings(papers.references, original, [])
    .filter(it => it.outcome is not :kept)
    .map(it => span_of(it.mention))

  replacements =
    hidden.map(it => Replacement { start: it.start, end: it.end, text: redaction, kind: it.kind })
  CitedOrder { id, reference: editing.replace_all(original, replacements), original, hidden }
}

// Whether an order is cited by a draft that has the pseudonyms of the people who are `shown`.
pub fn is_cited(order: Order, shown: Set<PersonId>) -> Bool {
  order.people.any(person => shown.has(person))
}

fn cite(reviewer: Reviewer, orders: [(Int, Order)], shown: Set<PersonId>) -> List<CitedOrder> {
  var cited = List<CitedOrder>()
  for (id, order) in orders {
    if is_cited(order, shown) { cited.push(CitedOrder(reviewer, id, order.reference)) }
  }

  cited
}
