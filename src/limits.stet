// Looks up the limit that a person held in their own right on a day.
import time { Date }
import ./records { Limit, Money }

pub type Limits { by_holder: Map<Text, List<Limit>> }

pub fn Limits.new(rows: [Limit]) -> Limits {
  Limits { by_holder: rows.group_by(row => row.holder.key) }
}

spec fn covers(limit: Limit, day: Date) -> Bool {
  limit.from <= day and not (limit.until is some(last_day) and last_day < day)
}

// Of one person's limits that cover the day, the one that started last applies.
fn latest_in_force(history: [Limit], day: Date) -> Limit? {
  claim (result is none) == every limit in history { not covers(limit, day) }
  claim if result is some(chosen) {
    history.has(chosen) and covers(chosen, day) and every limit in history {
      if covers(limit, day) { limit.from <= chosen.from }
    }
  }

  history.filter(limit => limit.from <= day <= (limit.until else day)).max_by(limit => limit.from)
}

// `person` is the key of a name.
pub fn Limits.in_force(self, person: Str, day: Date) -> Limit? {
  latest_in_force(try @by_holder.get(person), day)
}

// Someone with no limit in force may approve nothing.
pub fn Limits.amount(self, person: Str, day: Date) -> Money {
  @in_force(person, day)?.amount else 0
}
