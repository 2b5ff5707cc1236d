// The protection orders that a draft cites for its pseudonyms.
part of exports

// `reference` is what may be published, which is the `original` without its `hidden` spans.
pub data CitedOrder { id: Int, reference: Text, original: Text, hidden: List<Span> }

pub data PublishedOrder { id: Int, reference: Text }
pub PublishedOrder is Json

pub fn published(orders: [CitedOrder]) -> List<PublishedOrder> {
  orders.map(it => PublishedOrder { id: it.id, reference: it.reference })
}

// Whether each of these mentions that isn't kept is "[REDACTED]", and nothing else has changed.
pub spec fn CitedOrder.hides(self, findings: [Finding]) -> Bool {
  cuts = @hidden.map(it => {
    Cut { start: it.start, end: it.end, text: "[REDACTED]".bytes, kind: it.kind }
  })

  @hidden == hidden_by(findings) and @reference.bytes == editing.with_cuts(@original, 0, cuts)
}

// A reference such as "Re Kowalski" would tell a reader who is behind a pseudonym. Counsel needn't
// decide its mentions, so the doubtful ones are hidden too. None gets a pseudonym, since that would
// have its own orders to cite.
fn CitedOrder.new(reviewer: Reviewer, id: Int, original: Str, decided: [Decision]) -> CitedOrder {
  claim result.id == id and result.original == original
  claim result.hides(reviewer.findings(papers.references, original, decided))

  hidden = reviewer.findings(papers.references, original, decided)
    .filter(it => it.outcome is not :kept)
    .map(it => span_of(it.mention))

  replacements =
    hidden.map(it => Replacement { start: it.start, end: it.end, text: redaction, kind: it.kind })
  CitedOrder { id, reference: editing.replace_all(original, replacements), original, hidden }
}

// Whether an order is cited by a draft that has the pseudonyms of the people who are `shown`.
pub fn is_cited(order: Order, shown: Set<PersonId>) -> Bool {
  order.people.any(person => shown.has(person))
}

spec fn names_any(order: Order, shown: Set<PersonId>) -> Bool {
  any person in order.people { shown.has(person) }
}

// Whether `cited` has each of the `orders` that names someone who is `shown`, and no other. If
// their ids rise, so do its.
pub spec fn cites_just(cited: [CitedOrder], orders: [(Int, Order)], shown: Set<PersonId>) -> Bool {
  misses_none = every (id, order) in orders {
    if names_any(order, shown) {
      any it in cited { it.id == id }
    }
  }

  adds_none = every it in cited {
    any (id, order) in orders {
      it.id == id and it.original == order.reference and names_any(order, shown)
    }
  }

  ids_rise = every j, it in orders {
    every i in 0..j { orders[i].0 < it.0 }
  }

  misses_none
    and adds_none
    and if ids_rise {
      every j, it in cited {
        every i in 0..j { cited[i].id < it.id }
      }
    }
}

fn cite(
  reviewer: Reviewer,
  orders: [(Int, Order)],
  decided: OnReferences,
  shown: Set<PersonId>,
) -> List<CitedOrder> {
  claim cites_just(result, orders, shown)
  claim every it in result {
    it.hides(reviewer.findings(papers.references, it.original, decided.of(it.id)))
  }

  var cited = List<CitedOrder>()
  for (id, order) in orders {
    if is_cited(order, shown) {
      cited.push(CitedOrder(reviewer, id, order.reference, decided.of(id)))
    }
  }

  cited
}
