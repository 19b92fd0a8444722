// Looks up the limit that a person held in their own right on a day.
import time { Date }
import ./records { Limit, Money }

// `rows` is the table as it was read.
pub type Limits { by_holder: Map<Text, List<Limit>>, pub readonly rows: ProofOnly<List<Limit>> }
  claim every row in @rows { @by_holder.has(row.holder.key) }
  claim every person, history in @by_holder {
    history == @rows.filter(row => row.holder.key == person)
  }

pub fn Limits.new(rows: [Limit]) -> Limits {
  claim result.rows == rows

  Limits { by_holder: rows.group_by(row => row.holder.key), rows: proof_only(rows) }
}

spec fn covers(limit: Limit, day: Date) -> Bool {
  limit.from <= day and not (limit.until is some(last_day) and last_day < day)
}

pub spec fn is_held(limit: Limit, person: Str, day: Date) -> Bool {
  limit.holder.key == person and covers(limit, day)
}

// Of the table's rows that name the person and cover the day, none started later.
pub spec fn Limits.applies(self, limit: Limit, person: Str, day: Date) -> Bool {
  @rows.has(limit) and is_held(limit, person, day) and every row in @rows {
    if is_held(row, person, day) { row.from <= limit.from }
  }
}

// Of one person's limits that cover the day, the one that started last applies.
fn latest_in_force(history: [Limit], day: Date) -> Limit? {
  claim (result is none) == every limit in history { not covers(limit, day) }
  claim if result is some(chosen) {
    history.has(chosen) and covers(chosen, day) and every limit in history {
      if covers(limit, day) { limit.from <= chosen.from }
    }
  }

  history.filter(limit => limit.from <= day <= (limit.until else day)).max_by(limit => limit.from)
}

// `person` is the key of a name.
pub fn Limits.in_force(self, person: Str, day: Date) -> Limit? {
  claim (result is none) == every row in @rows { not is_held(row, person, day) }
  claim if result is some(limit) { @applies(limit, person, day) }

  latest_in_force(try @by_holder.get(person), day)
}

// Someone with no limit in force may approve nothing.
pub fn Limits.amount(self, person: Str, day: Date) -> Money {
  claim if any row in @rows { is_held(row, person, day) } {
    any row in @rows { @applies(row, person, day) and result == row.amount }
  } else {
    result == 0
  }

  @in_force(person, day)?.amount else 0
}
