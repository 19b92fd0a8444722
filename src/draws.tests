// Draws small, crowded offices for the model.
import random { Rng }
import ./model { Cents, Day, Deal, Goods, Grade, Loan, Office, Person, Purchase, Vendor }

fn draw_purchase(edit rng: Rng, day: Day) -> Purchase {
  Purchase {
    day,
    cents: Cents.all[rng.below(5)],
    approver: Person.all[rng.below(4)],
    goods: Goods.all[rng.below(3)],
    vendor: Vendor.all[rng.below(3)],
    is_refit: rng.below(4) > 0,
  }
}

// Generated lists are mostly short, so these offices are drawn to be busy for all of `span` days.
pub fn draw_busy(edit rng: Rng, span: Int = 10) -> Office {
  purchases = List.filled_by(25, _ => {
    day = rng.below(span)
    draw_purchase(edit rng, day)
  })

  grades = List.filled_by(8, _ => Grade {
    holder: Person.all[rng.below(4)],
    cents: Cents.all[rng.below(5)],
    from: rng.below(span / 2),
    days: if rng.below(2) == 0 { rng.below(span) } else { none },
  })

  loans = List.filled_by(6, _ => Loan {
    giver: Person.all[rng.below(4)],
    receiver: Person.all[rng.below(4)],
    cap: Cents.all.get(rng.below(8)),
    from: rng.below(span),
    days: rng.below(span),
  })

  Office { purchases, grades, loans, window: rng.below(min(span, 20)) }
}

// Four months, with repeat orders among the others. Anyone may approve each repeat.
pub fn draw_long(edit rng: Rng) -> Office {
  var office = draw_busy(edit rng, span: 120)
  for _ in 0..1 + rng.below(3) {
    standing = draw_purchase(edit rng, 0)
    pace = 5 + rng.below(25)
    var day = rng.below(30)
    while day < 120 {
      office.purchases.push(Purchase { ..standing, day, approver: Person.all[rng.below(4)] })
      day += pace + rng.below(3)
    }
  }

  rng.shuffle(edit office.purchases)
  office
}

// Adds a few deals, which Bea often has authority for. Most purchases cite one, and usually one
// with their own vendor.
fn draw_deals(edit rng: Rng, edit office: Office, span: Int) {
  office.grades.retain(grade => grade.holder != :bea)
  office.grades.push(Grade { holder: :bea, cents: :huge, from: 0, days: none })
  office.deals = List.filled_by(1 + rng.below(4), _ => Deal {
    vendor: Vendor.all[rng.below(3)],
    is_refit: if rng.below(2) == 0 { rng.below(4) > 0 } else { none },
    ceiling: Cents.all[1 + rng.below(4)],
    from: rng.below(span / 3),
    days: span / 2 + rng.below(span / 2),
    approver: if rng.below(4) > 0 { :bea } else { Person.all[rng.below(4)] },
    signed: rng.below(span / 3),
  })

  for edit purchase in office.purchases {
    if rng.below(3) == 0 { continue }
    at = office.deals.find_where(deal => deal.vendor == purchase.vendor and rng.below(4) > 0)
    purchase.cites = u8(at else rng.below(office.deals.size))
  }
}

// A busy office or a long one, with deals.
pub fn draw_with_deals(edit rng: Rng) -> Office {
  is_long = rng.below(2) == 0
  var office = if is_long { draw_long(edit rng) } else { draw_busy(edit rng) }
  draw_deals(edit rng, edit office, span: if is_long { 120 } else { 10 })
  office
}

// The same, where about half of the deals have no ceiling, and half have no end.
pub fn draw_with_blanks(edit rng: Rng) -> Office {
  var office = draw_with_deals(edit rng)
  for edit deal in office.deals {
    if rng.below(2) == 0 { deal.ceiling = none }
    if rng.below(2) == 0 { deal.days = none }
  }

  office
}
