// Works out how much each person could approve on a day, counting delegations.
import time { Date }
import ./limits { Limits }
import ./records { Delegation, Money }

// The tables that say who may approve what.
pub data Powers { limits: Limits, delegations: List<Delegation> }

// `chain` leads from the person whose own limit backs the amount to the one who holds it. It's
// empty if they're the same.
pub data Authority { amount: Money, chain: List<Delegation> }

// The people whom a delegation raised above their own limit on one day, by the keys of their names.
type Raised = Map<Text, Authority>

fn Powers.held(self, raised: Raised, person: Str, day: Date) -> Authority {
  raised.get(person) else Authority { amount: @limits.amount(person, day), chain: [] }
}

spec fn is_active(delegation: Delegation, day: Date) -> Bool {
  delegation.from <= day and day <= delegation.until
}

spec fn is_within_cap(amount: Money, delegation: Delegation) -> Bool {
  not (delegation.cap is some(cap) and cap < amount)
}

// The chain is unbroken, in force and within its caps, and starts at someone whose own limit covers
// the amount.
spec fn Powers.backs(self, authority: Authority, person: Str, day: Date) -> Bool {
  chain = authority.chain
  if chain.size == 0 { return authority.amount == @limits.amount(person, day) }
  authority.amount <= @limits.amount(chain[0].giver.key, day)
    and chain[chain.size - 1].receiver.key == person
    and (every i in 1..chain.size { chain[i - 1].receiver.key == chain[i].giver.key })
    and every link in chain {
      @delegations.has(link) and is_active(link, day) and is_within_cap(authority.amount, link)
    }
}

spec fn Powers.amount_held(self, raised: Raised, person: Str, day: Date) -> Money {
  if raised.get(person) is some(authority) { authority.amount } else { @limits.amount(person, day) }
}

// The receiver has all that the giver has, or all that the cap allows.
spec fn Powers.honors(self, raised: Raised, delegation: Delegation, day: Date) -> Bool {
  received = @amount_held(raised, delegation.receiver.key, day)
  received >= @amount_held(raised, delegation.giver.key, day)
    or (delegation.cap is some(cap) and received >= cap)
}

spec fn Powers.is_sound(self, raised: Raised, day: Date) -> Bool {
  every person, authority in raised {
    @backs(authority, person, day)
      and authority.amount > @limits.amount(person, day)
      and every link in authority.chain {
        authority.amount <= @amount_held(raised, link.giver.key, day)
      }
  }
}

// Passes authority along the day's delegations until nobody gains any more. Everyone starts from
// their own limit, so a circle of delegations can't make authority out of nothing.
fn Powers.raised_on(self, day: Date) -> Raised {
  claim @is_sound(result, day)
  claim every delegation in @delegations {
    if is_active(delegation, day) { @honors(result, delegation, day) }
  }

  active = @delegations.filter(delegation => delegation.from <= day <= delegation.until)
  var raised = Raised()
  loop {
    var is_settled = true
    for at, delegation in active {
      invariant @is_sound(raised, day)
      invariant if is_settled {
        every done in active[..at] { @honors(raised, done, day) }
      }

      offer = passed_on(@held(raised, delegation.giver.key, day), delegation)
      if offer.amount > @held(raised, delegation.receiver.key, day).amount {
        raised[delegation.receiver.key] = offer
        is_settled = false
      }
    }

    if is_settled { return raised }
  }
}

fn passed_on(giver: Authority, delegation: Delegation) -> Authority {
  Authority {
    amount: min(giver.amount, delegation.cap else giver.amount),
    chain: giver.chain + [delegation],
  }
}

// `person` is the key of a name. To ask about many people, use a `DayCache`.
pub fn Powers.authority(self, person: Str, day: Date) -> Authority {
  claim @backs(result, person, day)
  claim result.amount >= @limits.amount(person, day)

  @held(@raised_on(day), person, day)
}

// Works out a day's delegations just once, as long as it's asked in order of date.
pub type DayCache { pub readonly powers: read Powers, day: Date?, raised: Raised }
  claim if @day is some(known) { identical(@raised, @powers.raised_on(known)) }

pub fn DayCache.new(powers: Powers) -> DayCache {
  claim identical(result.powers, powers)

  DayCache { powers, day: none, raised: Raised() }
}

pub fn DayCache.authority(edit self, person: Str, day: Date) -> Authority {
  claim identical(@powers, old @powers)
  claim result == @powers.authority(person, day)

  if @day != day {
    @raised = @powers.raised_on(day)
    @day = day
  }

  @powers.held(@raised, person, day)
}

pub proof fn nobody_gets_more_than_the_giver_had(powers: Powers, person: Str, day: Date) {
  claim every link in powers.authority(person, day).chain {
    powers.authority(person, day).amount <= powers.authority(link.giver.key, day).amount
  }
}

pub proof fn every_delegation_counts(powers: Powers, delegation: Delegation, day: Date) {
  require powers.delegations.has(delegation), is_active(delegation, day)

  spec given = powers.authority(delegation.giver.key, day).amount
  claim powers.authority(delegation.receiver.key, day).amount
    >= min(given, delegation.cap else given)
}

// Any authority goes back to a row of the limits table that applies that day: the person's own, or
// that of the first giver in their chain.
pub proof fn all_authority_comes_from_a_row(powers: Powers, person: Str, day: Date) {
  spec held = powers.authority(person, day)
  claim held.amount <= 0 or any row in powers.limits.rows {
    held.amount <= row.amount
      and if held.chain.size == 0 {
        powers.limits.applies(row, person, day)
      } else {
        powers.limits.applies(row, held.chain[0].giver.key, day)
      }
  }
}
