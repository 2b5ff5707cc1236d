// The protection orders that a draft cites for its pseudonyms.
part of exports

pub data CitedOrder { id: Int, reference: Text }
pub CitedOrder is Json

// Whether an order is cited by a draft that has the pseudonyms of the people who are `shown`.
pub fn is_cited(order: Order, shown: Set<PersonId>) -> Bool {
  order.people.any(person => shown.has(person))
}

fn cite(orders: [(Int, Order)], shown: Set<PersonId>) -> List<CitedOrder> {
  var cited = List<CitedOrder>()
  for (id, order) in orders {
    if is_cited(order, shown) { cited.push(CitedOrder { id, reference: order.reference }) }
  }

  cited
}
