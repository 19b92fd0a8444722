import unicode
import ./sheet { BadRow }

const order_header = "id,date,supplier,project,description,amount,approver\n"

fn orders_problem(rows: Str) -> Text {
  _ = read_orders(order_header + rows) catch e { return "{e.line}: {e.problem}" }
  "accepted"
}

test "columns are found by name, in a spreadsheet's export" {
  orders = read_orders(
    "\u{feff}Approver, Amount,Note,ID,Date,Supplier,Project,Description\r\n"
      + "Ann, 4999.99 ,x,PO-1,2026-03-02,\"Acme, Inc\",,Chairs\r\n,,,,,,,\r\n"
  )
  expect orders.size == 1
  expect orders[0].amount == 4999.99 and orders[0].supplier == "Acme, Inc"
  expect orders[0].approver.key == "ann" and orders[0].project.key == ""
}

test "a missing column is refused, even with no rows" {
  expect read_orders("") fails BadRow { line: 1, problem: "there's no column named id" }
  expect read_orders("id,date\n") fails BadRow {
    line: 1,
    problem: "there's no column named supplier",
  }
}

test "a bad order is refused with its line" {
  expect orders_problem("1,2026-02-30,S,P,D,1,Ann")
    == `2: date should be a date like 2026-03-31, not "2026-02-30"`
  expect orders_problem("1,2026-02-03,S,P,D,1.005,Ann")
    == `2: amount should be an amount like 1234.50, not "1.005"`
  expect orders_problem("1,2026-02-03,S,P,D,1, ") == "2: approver is blank"
  expect orders_problem("a,2026-02-03,S,P,D,1,Ann\nA,2026-02-04,S,P,D,2,Ann")
    == "3: order A is listed twice"
  expect orders_problem("1,2026-02-03,S,P,D,1,000.00,Ann").starts_with("2: ")
}

test "a character that can't be seen doesn't make an id another one" {
  expect orders_problem("a,2026-02-03,S,P,D,1,Ann\na\u{200b},2026-02-03,S,P,D,1,Ann")
    == "3: order a\u{200b} is listed twice"
}

test "ids that differ in a dash or a Turkish i are different ids" {
  (one, other) = each(("PO-1", "PO–1"), ("PO-1", "PO 1"), ("I1", "İ1"), ("i1", "ı1"))
  expect orders_problem("{one},2026-02-03,S,P,D,1,Ann\n{other},2026-02-03,S,P,D,1,Ann")
    == "accepted"
}

test "orders whose total couldn't be exact are refused" {
  largest = "1,2026-02-03,S,P,D,92233720368547758.07,Ann\n"
  expect orders_problem(largest) == "accepted"
  expect orders_problem(largest + "2,2026-02-03,S,P,D,0.01,Ann")
    == "3: the orders add up to more than can be counted exactly"
}

test "a limit may be open-ended, but not backward or ambiguous" {
  header = "approver,limit,from,until\n"
  limits = read_limits(header + "Ann,5000,2026-01-01,\nAnn,10,2026-02-01,2026-02-01")
  expect limits[0].until is none and limits[1].until == limits[1].from
  expect read_limits(header + "Ann,5000,2026-01-02,2026-01-01") fails BadRow {
    line: 2,
    problem: "until is before from",
  }

  expect read_limits(header + "Ann,5000,2026-01-01,\nANN,10,2026-01-01,") fails BadRow {
    line: 3,
    problem: "ANN has two limits that start on 2026-01-01",
  }
}

test "a delegation needs an end, but no cap" {
  header = "giver,receiver,limit,from,until\n"
  expect read_delegations(header + "Bea,Ann,,2026-01-01,2026-01-01")[0].cap is none
  expect read_delegations(header + "Bea,Ann,0,2026-01-01,2026-01-01")[0].cap == 0
  expect read_delegations(header + "Bea,Ann,10,2026-01-01,") fails BadRow {
    line: 2,
    problem: "until is blank",
  }

  expect read_delegations(header + "Bea,Ann,10,2026-01-02,2026-01-01") fails BadRow {
    line: 2,
    problem: "until is before from",
  }
}

test "a relation needs two suppliers, but no reason" {
  header = "supplier,related_to,reason\n"
  expect read_relations(header + "Acme,Apex,")
    == [Relation { supplier: "Acme", related_to: "Apex", reason: "" }]
  expect read_relations(header + "Acme,,same owner") fails BadRow {
    line: 2,
    problem: "related_to is blank",
  }
}

test "two columns that aren't used may have the same name" {
  header = "id,date,supplier,Note,project,description,amount,approver,note\n"
  expect read_orders(header + "1,2026-02-03,S,x,P,D,1,Ann,y").size == 1
}

test "a blank row is ignored, whatever its length" {
  expect orders_problem("1,2026-02-03,S,P,D,1,Ann\n" + each(" \n", ",,\n", "\u{a0},,,,,,\n"))
    == "accepted"
}

const contract_header = "id,supplier,project,ceiling,from,until,approver,signed\n"

fn contract_row(id: Str, ceiling: Str = "100", until: Str = "2026-01-01") -> Text {
  "{id},Acme,,{ceiling},2026-01-01,{until},Bea,2025-12-01\n"
}

fn contracts_problem(rows: Str) -> Text {
  _ = read_contracts(contract_header + rows) catch e { return "{e.line}: {e.problem}" }
  "accepted"
}

test "a contract needs an id of its own, and a period that isn't backward" {
  expect contracts_problem(contract_row("C1") + contract_row("C2")) == "accepted"
  twin = each("C1", "c1", "C\u{200b}1")
  expect contracts_problem(contract_row("C1") + contract_row(twin))
    == "3: contract {twin} is listed twice"
  expect contracts_problem(contract_row(each("", "\u{200b}"))) == "2: id is blank"
  expect contracts_problem(contract_row("C1", until: "2025-12-31")) == "2: until is before from"
}

test "a contract may have no end, but the column has to be there" {
  expect read_contracts(contract_header + contract_row("C1", until: each("", " ")))[0].until is none
  expect read_contracts(contract_header.replace("until", "end")) fails BadRow {
    line: 1,
    problem: "there's no column named until",
  }
}

test "a contract may have no ceiling, but zero is one, and the column has to be there" {
  expect read_contracts(contract_header + contract_row("C1", each("", " ")))[0].ceiling is none
  expect read_contracts(contract_header + contract_row("C1", "0.00"))[0].ceiling == 0
  expect read_contracts(contract_header.replace("ceiling", "total")) fails BadRow {
    line: 1,
    problem: "there's no column named ceiling",
  }
}

test "ceilings whose total couldn't be exact are refused" {
  largest = contract_row("C1", "92233720368547758.07")
  expect contracts_problem(largest) == "accepted"
  expect contracts_problem(largest + contract_row("C2", "")) == "accepted"
  expect contracts_problem(largest + contract_row("C2", "0.01"))
    == "3: the ceilings add up to more than can be counted exactly"
}

// The id of the contract that an order with this cell cites, among C2 and C10.
fn cited(cell: Str) -> Text? {
  contracts = read_contracts(contract_header + contract_row("C2") + contract_row("C10"))
  orders = read_orders("contract,{order_header}{cell},1,2026-02-03,S,P,D,1,Ann", contracts[..])
  contracts[try orders[0].contract].id
}

test "an order cites a known contract, however its id is written, or none" {
  expect cited(each("C2", " c2 ", "\u{feff}C2")) == "C2"
  expect cited("C10") == "C10"
  expect cited(each("", " ", "\u{200b}")) is none
  expect cited("C1") fails BadRow { line: 2, problem: "there's no contract C1" }
}

test "the contract column is needed with a table of contracts, and ignored without one" {
  expect read_orders(order_header, List<Contract>()[..]) fails BadRow {
    line: 1,
    problem: "there's no column named contract",
  }

  orders = read_orders("contract,contract,{order_header}C1,C2,1,2026-02-03,S,P,D,1,Ann")
  expect orders[0].contract is none
}

table NameColumn    | column: Str {
  order_supplier    | "supplier"
  order_approver    | "approver"
  contract_supplier | "supplier"
  contract_approver | "approver"
  limit_holder      | "approver"
  giver             | "giver"
  receiver          | "receiver"
  relation_supplier | "supplier"
  related_to        | "related_to"
}

// The key by which a name is compared, once it's been read from that place.
fn key_as_read(place: NameColumn, name: Str) -> Text {
  header = "id,date,supplier,related_to,reason,project,description,amount,limit,ceiling,"
    + "from,until,signed,approver,giver,receiver"
  row = header.split(',').map(column => {
    if column == place.column { return "\"{name.replace("\"", "\"\"")}\"" }
    if column is "date" | "from" | "until" | "signed" { "2026-01-01" } else { "1" }
  })

  text = "{header}\n{row.join(",")}\n"
  match place {
    :order_supplier => spelling.supplier_key(read_orders(text)[0].supplier)
    :order_approver => read_orders(text)[0].approver.key
    :contract_supplier => spelling.supplier_key(read_contracts(text)[0].supplier)
    :contract_approver => read_contracts(text)[0].approver.key
    :limit_holder => read_limits(text)[0].holder.key
    :giver => read_delegations(text)[0].giver.key
    :receiver => read_delegations(text)[0].receiver.key
    :relation_supplier => spelling.supplier_key(read_relations(text)[0].supplier)
    :related_to => spelling.supplier_key(read_relations(text)[0].related_to)
  }
}

test "a supplier or a person needs a letter or a digit, in any table" {
  place = each(NameColumn.all)
  for name in [
    "",
    "-",
    "???",
    "– / –",
    "™",
    "№",
    "\u{200b}",
    "\u{3164}",
    "\u{2800}",
    "\u{301}",
    "ʼ",
  ] {
    expect key_as_read(place, name) fails BadRow { line: 2, problem: "{place.column} is blank" }
  }

  for name in ["X", "3", "-é-", "中", "٣", "ı"] { expect key_as_read(place, name) != "" }
}

// Names with empty keys would all be taken for one supplier, or one person.
test "no character is accepted as a name unless it's a letter or a digit that gives a key" {
  place = each(NameColumn.order_supplier, NameColumn.order_approver)
  for code in 0..0x1_0000 {
    c = Char.of(u32(code)) else continue
    key = key_as_read(place, "{c}") catch _ {
      expect (c, unicode.is_letter(c) or unicode.is_digit(c), spelling.supplier_key("{c}") != "")
        != (c, true, true)
      continue
    }

    expect (c, unicode.is_letter(c) or unicode.is_digit(c), key != "") == (c, true, true)
  }
}
