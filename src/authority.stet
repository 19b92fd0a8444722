// Works out how much each person could approve on a day, counting delegations.
import time { Date }
import ./limits { Limits }
import ./records { Delegation, Money }

// The tables that say who may approve what.
pub data Powers { limits: Limits, delegations: List<Delegation> }

// `chain` leads from the person whose own limit backs the amount to the one who holds it. It's
// empty if they're the same.
pub data Authority { amount: Money, chain: List<Delegation> }

// The people whom a delegation raised above their own limit on one day, by the keys of their names.
pub type Raised = Map<Text, Authority>

pub fn Powers.held(self, raised: Raised, person: Str, day: Date) -> Authority {
  raised.get(person) else Authority { amount: @limits.amount(person, day), chain: [] }
}

// Passes authority along the day's delegations until nobody gains any more. Everyone starts from
// their own limit, so a circle of delegations can't make authority out of nothing.
pub fn Powers.raised_on(self, day: Date) -> Raised {
  active = @delegations.filter(delegation => delegation.from <= day <= delegation.until)
  var raised = Raised()
  loop {
    var is_settled = true
    for delegation in active {
      offer = passed_on(@held(raised, delegation.giver.key, day), delegation)
      if offer.amount > @held(raised, delegation.receiver.key, day).amount {
        raised[delegation.receiver.key] = offer
        is_settled = false
      }
    }

    if is_settled { return raised }
  }
}

fn passed_on(giver: Authority, delegation: Delegation) -> Authority {
  Authority {
    amount: min(giver.amount, delegation.cap else giver.amount),
    chain: giver.chain + [delegation],
  }
}

// `person` is the key of a name. To ask about many people on one day, keep `raised_on`'s result.
pub fn Powers.authority(self, person: Str, day: Date) -> Authority {
  @held(@raised_on(day), person, day)
}
