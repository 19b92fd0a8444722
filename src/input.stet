// Turns the auditor's CSV files into records. Any row that can't be read fails the whole file.
import time { Date }
import ./records { Contract, Delegation, Limit, Money, Name, Order, Relation }
import ./sheet { Row }
import ./spelling { id_key }

// If there's no table of contracts, then a `contract` column is ignored like any other.
pub fn read_orders(text: Str, contracts: [Contract]? = none) -> List<Order> {
  var orders = List<Order>(), ids = Set<Text>(), grand_total: Money = 0
  var columns: List<Str> = [
    "id", "date", "supplier", "project", "description", "amount", "approver",
  ]
  var positions = Map<Text, Size>()
  if contracts is some(known) {
    columns.push("contract")
    for at, contract in known { positions[id_key(contract.id)] = at }
  }

  sheet.each_row(text, columns, row => {
    order = Order {
      id: row.text("id"),
      date: row.date("date"),
      supplier: row.supplier("supplier"),
      project: Name(row.text_or_blank("project")),
      description: row.text_or_blank("description"),
      amount: row.money("amount"),
      approver: row.name("approver"),
      contract: if contracts is none { none } else { cited_contract(row, positions) },
    }

    if not ids.add(id_key(order.id)) { fail row.refusal("order {order.id} is listed twice") }

    // No amount is negative, so if this total fits, then so does any group's.
    grand_total = grand_total.checked_add(order.amount)
      else fail row.refusal("the orders add up to more than can be counted exactly")
    orders.push(order)
  })

  orders
}

fn cited_contract(row: Row, positions: Map<Text, Size>) -> Size? {
  id = row.text_or_blank("contract")
  key = id_key(id)
  if key.is_empty() { return none }
  position = positions.get(key) else fail row.refusal("there's no contract {id}")
  position
}

// The contracts come out by id, which is how the report lists them.
pub fn read_contracts(text: Str) -> List<Contract> {
  var contracts = List<Contract>(), ids = Set<Text>(), grand_total: Money = 0
  columns = ["id", "supplier", "project", "ceiling", "from", "until", "approver", "signed"]
  sheet.each_row(text, columns, row => {
    contract = Contract {
      id: row.text("id"),
      supplier: row.supplier("supplier"),
      project: Name(row.text_or_blank("project")),
      ceiling: row.optional_money("ceiling"),
      from: row.date("from"),
      until: row.optional_date("until"),
      approver: row.name("approver"),
      signed: row.date("signed"),
    }

    key = id_key(contract.id)
    if key.is_empty() { fail row.refusal("id is blank") }
    if not ids.add(key) { fail row.refusal("contract {contract.id} is listed twice") }
    check_period(row, contract.from, contract.until)

    if contract.ceiling is some(ceiling) {
      grand_total = grand_total.checked_add(ceiling)
        else fail row.refusal("the ceilings add up to more than can be counted exactly")
    }

    contracts.push(contract)
  })

  contracts.sort_by(contract => contract.id[..])
  contracts
}

pub fn read_limits(text: Str) -> List<Limit> {
  var limits = List<Limit>(), starts = Set<(Text, Date)>()
  sheet.each_row(text, ["approver", "limit", "from", "until"], row => {
    limit = Limit {
      holder: row.name("approver"),
      amount: row.money("limit"),
      from: row.date("from"),
      until: row.optional_date("until"),
    }

    check_period(row, limit.from, limit.until)
    if not starts.add((limit.holder.key, limit.from)) {
      fail row.refusal("{limit.holder.written} has two limits that start on {limit.from}")
    }

    limits.push(limit)
  })

  limits
}

pub fn read_delegations(text: Str) -> List<Delegation> {
  var delegations = List<Delegation>()
  sheet.each_row(text, ["giver", "receiver", "limit", "from", "until"], row => {
    delegation = Delegation {
      giver: row.name("giver"),
      receiver: row.name("receiver"),
      cap: row.optional_money("limit"),
      from: row.date("from"),
      until: row.date("until"),
    }

    check_period(row, delegation.from, delegation.until)
    delegations.push(delegation)
  })

  delegations
}

pub fn read_relations(text: Str) -> List<Relation> {
  var relations = List<Relation>()
  sheet.each_row(text, ["supplier", "related_to", "reason"], row => {
    relations.push(Relation {
      supplier: row.supplier("supplier"),
      related_to: row.supplier("related_to"),
      reason: row.text_or_blank("reason"),
    })
  })

  relations
}

fn check_period(row: Row, from: Date, until: Date?) {
  if until is some(last_day) and last_day < from { fail row.refusal("until is before from") }
}
