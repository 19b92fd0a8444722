// Differences of spelling that mustn't change a finding.
import random
import unicode
import server/scenarios { CommandResult, run_command, write_file }
import ./tables { Tables, audit, usual_limits, with_tables }

test "a number in words or Roman numerals doesn't hide a split" with scenarios {
  orders = """
    PO-01,2026-01-05,Acme Ltd,Refit,Phase three,4900.00,Ann Lee
    PO-02,2026-01-06,Acme Ltd,Refit,Phase four,4900.00,Ann Lee
    PO-03,2026-02-04,Acme Ltd,Refit,Phase I,4800.00,Ann Lee
    PO-04,2026-02-05,Acme Ltd,Refit,Phase II,4800.00,Ann Lee
    PO-05,2026-03-06,Acme Ltd,Refit,Twenty-five laptops,4700.00,Ann Lee
    PO-06,2026-03-07,Acme Ltd,Refit,Thirty laptops,4700.00,Ann Lee
    PO-07,2026-04-05,Acme Ltd,Refit,21st installment,4600.00,Ann Lee
    PO-08,2026-04-06,Acme Ltd,Refit,Twenty-second installment,4600.00,Ann Lee
    PO-09,2026-05-05,Acme Ltd,Refit,Four desks,4500.00,Ann Lee
    PO-10,2026-05-06,Acme Ltd,Refit,Four chairs,4500.00,Ann Lee
    PO-11,2026-06-04,Acme Ltd,Refit,Phase XXXVIII,4400.00,Ann Lee
    PO-12,2026-06-05,Acme Ltd,Refit,Phase XXXIX,4400.00,Ann Lee

    """
  expected = """
    Checked 12 orders.
    Groups flagged: 5
    Groups cleared by a delegation or a senior signature: 0
    Recurring patterns set aside: 0

    FLAGGED 1: 2 orders totaling 9,800.00
      That is 4,800.00 more than any of its approvers could approve.
        Order  Date          Amount  Approver  Authority  Supplier  Description
        PO-01  2026-01-05  4,900.00  Ann Lee    5,000.00  Acme Ltd  Phase three
        PO-02  2026-01-06  4,900.00  Ann Lee    5,000.00  Acme Ltd  Phase four
      Authority held that day:
        PO-01, PO-02: Ann Lee's own limit of 5,000.00 (from 2025-01-01)
      Grouped because:
        Time: 1 day from first to last (the window is 14 days)
        Project: Refit, for every order
        Description: none says what was bought
        Supplier: Acme Ltd, for every order

    FLAGGED 2: 2 orders totaling 9,600.00
      That is 4,600.00 more than any of its approvers could approve.
        Order  Date          Amount  Approver  Authority  Supplier  Description
        PO-03  2026-02-04  4,800.00  Ann Lee    5,000.00  Acme Ltd  Phase I
        PO-04  2026-02-05  4,800.00  Ann Lee    5,000.00  Acme Ltd  Phase II
      Authority held that day:
        PO-03, PO-04: Ann Lee's own limit of 5,000.00 (from 2025-01-01)
      Grouped because:
        Time: 1 day from first to last (the window is 14 days)
        Project: Refit, for every order
        Description: none says what was bought
        Supplier: Acme Ltd, for every order

    FLAGGED 3: 2 orders totaling 9,400.00
      That is 4,400.00 more than any of its approvers could approve.
        Order  Date          Amount  Approver  Authority  Supplier  Description
        PO-05  2026-03-06  4,700.00  Ann Lee    5,000.00  Acme Ltd  Twenty-five laptops
        PO-06  2026-03-07  4,700.00  Ann Lee    5,000.00  Acme Ltd  Thirty laptops
      Authority held that day:
        PO-05, PO-06: Ann Lee's own limit of 5,000.00 (from 2025-01-01)
      Grouped because:
        Time: 1 day from first to last (the window is 14 days)
        Project: Refit, for every order
        Description: each is at least 100% like that of PO-05 (50% is needed)
        Supplier: Acme Ltd, for every order

    FLAGGED 4: 2 orders totaling 9,200.00
      That is 4,200.00 more than any of its approvers could approve.
        Order  Date          Amount  Approver  Authority  Supplier  Description
        PO-07  2026-04-05  4,600.00  Ann Lee    5,000.00  Acme Ltd  21st installment
        PO-08  2026-04-06  4,600.00  Ann Lee    5,000.00  Acme Ltd  Twenty-second installment
      Authority held that day:
        PO-07, PO-08: Ann Lee's own limit of 5,000.00 (from 2025-01-01)
      Grouped because:
        Time: 1 day from first to last (the window is 14 days)
        Project: Refit, for every order
        Description: none says what was bought
        Supplier: Acme Ltd, for every order

    FLAGGED 5: 2 orders totaling 8,800.00
      That is 3,800.00 more than any of its approvers could approve.
        Order  Date          Amount  Approver  Authority  Supplier  Description
        PO-11  2026-06-04  4,400.00  Ann Lee    5,000.00  Acme Ltd  Phase XXXVIII
        PO-12  2026-06-05  4,400.00  Ann Lee    5,000.00  Acme Ltd  Phase XXXIX
      Authority held that day:
        PO-11, PO-12: Ann Lee's own limit of 5,000.00 (from 2025-01-01)
      Grouped because:
        Time: 1 day from first to last (the window is 14 days)
        Project: Refit, for every order
        Description: none says what was bought
        Supplier: Acme Ltd, for every order

    """
  expect audit(Tables { orders }) == CommandResult { exit_code: 1, stdout: expected }
}

test "only a few plurals of numbers are ignored, and XL is a word" with scenarios {
  orders = """
    PO-01,2026-01-05,Acme Ltd,Refit,Seconds,4900.00,Ann Lee
    PO-02,2026-01-06,Acme Ltd,Refit,Thirds,4900.00,Ann Lee
    PO-03,2026-02-04,Acme Ltd,Refit,Tens,4800.00,Ann Lee
    PO-04,2026-02-05,Acme Ltd,Refit,Hundreds,4800.00,Ann Lee
    PO-05,2026-03-06,Acme Ltd,Refit,Phase XXXIX,4700.00,Ann Lee
    PO-06,2026-03-07,Acme Ltd,Refit,Phase XL,4700.00,Ann Lee
    PO-07,2026-04-05,Acme Ltd,Refit,Shelves for March,4600.00,Ann Lee
    PO-08,2026-04-06,Acme Ltd,Refit,Oak shelf Q2,4600.00,Ann Lee

    """
  expected = """
    Checked 8 orders.
    Groups flagged: 2
    Groups cleared by a delegation or a senior signature: 0
    Recurring patterns set aside: 0

    FLAGGED 1: 2 orders totaling 9,800.00
      That is 4,800.00 more than any of its approvers could approve.
        Order  Date          Amount  Approver  Authority  Supplier  Description
        PO-01  2026-01-05  4,900.00  Ann Lee    5,000.00  Acme Ltd  Seconds
        PO-02  2026-01-06  4,900.00  Ann Lee    5,000.00  Acme Ltd  Thirds
      Authority held that day:
        PO-01, PO-02: Ann Lee's own limit of 5,000.00 (from 2025-01-01)
      Grouped because:
        Time: 1 day from first to last (the window is 14 days)
        Project: Refit, for every order
        Description: none says what was bought
        Supplier: Acme Ltd, for every order

    FLAGGED 2: 2 orders totaling 9,200.00
      That is 4,200.00 more than any of its approvers could approve.
        Order  Date          Amount  Approver  Authority  Supplier  Description
        PO-07  2026-04-05  4,600.00  Ann Lee    5,000.00  Acme Ltd  Shelves for March
        PO-08  2026-04-06  4,600.00  Ann Lee    5,000.00  Acme Ltd  Oak shelf Q2
      Authority held that day:
        PO-07, PO-08: Ann Lee's own limit of 5,000.00 (from 2025-01-01)
      Grouped because:
        Time: 1 day from first to last (the window is 14 days)
        Project: Refit, for every order
        Description: each is at least 66% like that of PO-07 (50% is needed)
        Supplier: Acme Ltd, for every order

    """
  expect audit(Tables { orders }) == CommandResult { exit_code: 1, stdout: expected }
}

test "weeks that are numbered in words are one pattern" with scenarios {
  orders = """
    PO-01,2026-01-05,Acme Ltd,Site,"Cleaning, week one",3000.00,Ann Lee
    PO-02,2026-01-12,Acme Ltd,Site,"Cleaning, week two",3000.00,Ann Lee
    PO-03,2026-01-19,Acme Ltd,Site,"Cleaning, week three",3000.00,Ann Lee
    PO-04,2026-01-26,Acme Ltd,Site,"Cleaning, week four",3000.00,Ann Lee
    PO-05,2026-02-02,Acme Ltd,Site,"Cleaning, week five",3000.00,Ann Lee
    PO-06,2026-02-09,Acme Ltd,Site,"Cleaning, week six",3000.00,Ann Lee
    PO-07,2026-02-16,Acme Ltd,Site,"Cleaning, week seven",3000.00,Ann Lee
    PO-08,2026-02-23,Acme Ltd,Site,"Cleaning, week eight",3000.00,Ann Lee
    PO-09,2026-03-02,Acme Ltd,Site,"Cleaning, week nine",3000.00,Ann Lee
    PO-10,2026-03-09,Acme Ltd,Site,"Cleaning, week ten",3000.00,Ann Lee
    PO-11,2026-03-16,Acme Ltd,Site,"Cleaning, week eleven",3000.00,Ann Lee
    PO-12,2026-03-23,Acme Ltd,Site,"Cleaning, week twelve",3000.00,Ann Lee

    """
  expected = """
    Checked 12 orders.
    Groups flagged: 0
    Groups cleared by a delegation or a senior signature: 0
    Recurring patterns set aside: 1

    RECURRING 1: 12 orders totaling 36,000.00
      About every 7 days from 2026-01-05 to 2026-03-23
      Like PO-01: Cleaning, week one, from Acme Ltd, for 3,000.00
      Project: Site
      Orders: PO-01, PO-02, PO-03, PO-04, PO-05, PO-06, PO-07, PO-08, PO-09, PO-10, PO-11, PO-12

    """
  expect audit(Tables { orders }) == CommandResult { stdout: expected }
}

test "an apostrophe or a dash doesn't hide a split, or lose a person's limit" with scenarios {
  orders = """
    PO-01,2026-01-05,Acme Ltd,O'Neil wing,Laptops,4900.00,Ann Lee
    PO-11,2026-01-05,Acme Ltd,Depot,Desks,100.00,Pat O’Neil
    PO-02,2026-01-06,Acme Ltd,O’Neil wing,Laptops,4900.00,Ann Lee
    PO-12,2026-01-06,Acme Ltd,Depot,Desks,100.00,Pat O’Neil
    PO-03,2026-02-04,Acme Ltd,P-100,Laptops,4800.00,Ann Lee
    PO-04,2026-02-05,Acme Ltd,P–100,Laptops,4800.00,Ann Lee
    PO-05,2026-03-06,Acme Ltd,Refit,Laptops,4700.00,Ann Lee
    PO-06,2026-03-07,Acme Ltd,Refit.,Laptops,4700.00,Ann Lee
    PO-07,2026-04-05,Acme Ltd,P-10-2,Laptops,4600.00,Ann Lee
    PO-08,2026-04-06,Acme Ltd,P-1-02,Laptops,4600.00,Ann Lee
    PO-09,2026-05-05,Acme Ltd,Café,Laptops,4500.00,Ann Lee
    PO-10,2026-05-06,Acme Ltd,Cafe,Laptops,4500.00,Ann Lee

    """
  expected = """
    Checked 12 orders.
    Groups flagged: 3
    Groups cleared by a delegation or a senior signature: 0
    Recurring patterns set aside: 0

    FLAGGED 1: 2 orders totaling 9,800.00
      That is 4,800.00 more than any of its approvers could approve.
        Order  Date          Amount  Approver  Authority  Supplier  Description
        PO-01  2026-01-05  4,900.00  Ann Lee    5,000.00  Acme Ltd  Laptops
        PO-02  2026-01-06  4,900.00  Ann Lee    5,000.00  Acme Ltd  Laptops
      Authority held that day:
        PO-01, PO-02: Ann Lee's own limit of 5,000.00 (from 2025-01-01)
      Grouped because:
        Time: 1 day from first to last (the window is 14 days)
        Project: O'Neil wing, for every order
        Description: each is at least 100% like that of PO-01 (50% is needed)
        Supplier: Acme Ltd, for every order

    FLAGGED 2: 2 orders totaling 9,600.00
      That is 4,600.00 more than any of its approvers could approve.
        Order  Date          Amount  Approver  Authority  Supplier  Description
        PO-03  2026-02-04  4,800.00  Ann Lee    5,000.00  Acme Ltd  Laptops
        PO-04  2026-02-05  4,800.00  Ann Lee    5,000.00  Acme Ltd  Laptops
      Authority held that day:
        PO-03, PO-04: Ann Lee's own limit of 5,000.00 (from 2025-01-01)
      Grouped because:
        Time: 1 day from first to last (the window is 14 days)
        Project: P-100, for every order
        Description: each is at least 100% like that of PO-03 (50% is needed)
        Supplier: Acme Ltd, for every order

    FLAGGED 3: 2 orders totaling 9,400.00
      That is 4,400.00 more than any of its approvers could approve.
        Order  Date          Amount  Approver  Authority  Supplier  Description
        PO-05  2026-03-06  4,700.00  Ann Lee    5,000.00  Acme Ltd  Laptops
        PO-06  2026-03-07  4,700.00  Ann Lee    5,000.00  Acme Ltd  Laptops
      Authority held that day:
        PO-05, PO-06: Ann Lee's own limit of 5,000.00 (from 2025-01-01)
      Grouped because:
        Time: 1 day from first to last (the window is 14 days)
        Project: Refit, for every order
        Description: each is at least 100% like that of PO-05 (50% is needed)
        Supplier: Acme Ltd, for every order

    """
  limits = usual_limits + "Pat O'Neil,5000.00,2025-01-01,\n"
  expect audit(Tables { orders, limits }) == CommandResult { exit_code: 1, stdout: expected }
}

test "a Turkish name is the same in capitals" with scenarios {
  orders = """
    PO-01,2026-01-05,Acme Ltd,İzmir,Laptops,4900.00,Ann Lee
    PO-05,2026-01-05,Acme Ltd,Depot,Desks,100.00,IŞIK
    PO-02,2026-01-06,Acme Ltd,İZMİR,Laptops,4900.00,Ann Lee
    PO-06,2026-01-06,Acme Ltd,Depot,Desks,100.00,IŞIK
    PO-03,2026-02-04,Acme Ltd,Diyarbakır,Laptops,4800.00,Ann Lee
    PO-04,2026-02-05,Acme Ltd,DIYARBAKIR,Laptops,4800.00,Ann Lee

    """
  expected = """
    Checked 6 orders.
    Groups flagged: 2
    Groups cleared by a delegation or a senior signature: 0
    Recurring patterns set aside: 0

    FLAGGED 1: 2 orders totaling 9,800.00
      That is 4,800.00 more than any of its approvers could approve.
        Order  Date          Amount  Approver  Authority  Supplier  Description
        PO-01  2026-01-05  4,900.00  Ann Lee    5,000.00  Acme Ltd  Laptops
        PO-02  2026-01-06  4,900.00  Ann Lee    5,000.00  Acme Ltd  Laptops
      Authority held that day:
        PO-01, PO-02: Ann Lee's own limit of 5,000.00 (from 2025-01-01)
      Grouped because:
        Time: 1 day from first to last (the window is 14 days)
        Project: İzmir, for every order
        Description: each is at least 100% like that of PO-01 (50% is needed)
        Supplier: Acme Ltd, for every order

    FLAGGED 2: 2 orders totaling 9,600.00
      That is 4,600.00 more than any of its approvers could approve.
        Order  Date          Amount  Approver  Authority  Supplier  Description
        PO-03  2026-02-04  4,800.00  Ann Lee    5,000.00  Acme Ltd  Laptops
        PO-04  2026-02-05  4,800.00  Ann Lee    5,000.00  Acme Ltd  Laptops
      Authority held that day:
        PO-03, PO-04: Ann Lee's own limit of 5,000.00 (from 2025-01-01)
      Grouped because:
        Time: 1 day from first to last (the window is 14 days)
        Project: Diyarbakır, for every order
        Description: each is at least 100% like that of PO-03 (50% is needed)
        Supplier: Acme Ltd, for every order

    """
  limits = usual_limits + "Işık,5000.00,2025-01-01,\n"
  expect audit(Tables { orders, limits }) == CommandResult { exit_code: 1, stdout: expected }
}

// Each <name> is spelled afresh wherever it comes. The order under C1 is covered, and the other two
// are flagged with the authority that Bea lent.
const named_tables = Tables {
  orders: "1,2026-03-02,Acme,<Site'Mill-2>,Laptops,4900,<Iris O'Neil-Li>,\n"
    + "2,2026-03-05,Acme,<Site'Mill-2>,Laptops,4900,<Cy d'Iorio-Kim>,\n"
    + "3,2026-03-05,Acme,<Site'Mill-2>,Desks,4900,<Iris O'Neil-Li>,C1\n",
  limits: "<Iris O'Neil-Li>,5000,2026-01-01,\n<Bea D'Isa-Lin>,8000,2025-06-01,\n",
  delegations: "<Bea D'Isa-Lin>,<Cy d'Iorio-Kim>,,2026-03-01,2026-03-31\n",
  contracts: "C1,Acme,<Site'Mill-2>,7000,2026-01-01,,<Bea D'Isa-Lin>,2026-01-01\n",
}

fn respelled(name: Str, edit rng: random.Rng) -> Text {
  name.chars
    .map(c => {
      forms = match c {
        '\'' => "'’‘`´ʼ′"
        '-' => "-‐‑–—−_/ "
        'i' | 'I' => "İIıi"
        else => "{c}{unicode.upper_char(c)}{unicode.lower_char(c)}"
      }

      "{forms.char_list()[rng.below(forms.char_count())]}"
    })
    .join("")
}

test "no spelling of a person or a project changes a finding, in any table" with scenarios {
  var rng = random.new(2027)
  with_tables(named_tables, () => {
    for _ in 0..100 {
      for (file, marked) in named_tables.files() {
        var text = ""
        for at, piece in marked.replace(">", "<").split('<').list() {
          text.add(if at % 2 == 1 { respelled(piece, edit rng) } else { "{piece}" })
        }

        write_file(file, text)
      }

      report = run_command(named_tables.arguments()).stdout
      expect report.contains("Contracts: 1 (0 not honored, 0 orders not covered)\n")
      expect report.contains("FLAGGED 1: 2 orders totaling 9,800.00\n  That is 1,800.00 more")
      expect not report.contains("had no limit")
    }
  })
}

// Each ~ is a place for a character that can't be seen.
const marked_tables = Tables {
  orders: "1,2026-03-02,Ac~me~,Sales ~ re~fit,~Lap~tops,4900,~An~n\n"
    + "2,2026-03-05,~Apex,Sales refit~,Laptops ~,4900,C~y\n",
  limits: "A~nn,5000,2026-01-01,\nBea~,8000,2025-06-01,\n",
  delegations: "~Bea,Cy ~,,2026-03-01,2026-03-31\n",
  related: "Acme ~,A~pex,\n",
}

test "no character that can't be seen changes a finding, in any name or description"
    with scenarios {
  var unseen = List<Char>()
  for code in 0..0x2_0000 {
    if Char.of(u32(code)) is some(c) and not c.is_space() {
      if unicode.is_default_ignorable(c) or unicode.category(c) is :control { unseen.push(c) }
    }
  }

  var rng = random.new(2027)
  with_tables(marked_tables, () => {
    for c in unseen {
      for (name, marked) in marked_tables.files() {
        pieces = marked.split('~').list()
        var text = "{pieces[0]}"
        for piece in pieces[1..] {
          text.add(if rng.below(2) == 0 { "{c}{piece}" } else { "{piece}" })
        }

        write_file(name, text)
      }

      report = run_command(marked_tables.arguments()).stdout
      expect report.contains("FLAGGED 1: 2 orders totaling 9,800.00\n  That is 1,800.00 more")
      expect not report.contains("had no limit")
    }
  })
}
