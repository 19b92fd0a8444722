// The options and the output. The tests in command/ are of what the report says.
import server/scenarios { run_command, start_command, write_file }
import ./command/tables { Tables, audit, refusal, split, with_tables }

test "the options decide what's close enough" with scenarios {
  expect audit(split, "--window 3 --similarity 66").exit_code == 1
  expect audit(split, "--window 2").exit_code == 0
  expect audit(split, "--similarity 67").exit_code == 0
  expect audit(Tables { ..split, delegations: none, related: none }).exit_code == 0
  expect audit(split, "--similarity 101").exit_code == 2
  expect audit(split, "--window -1").exit_code == 2
}

test "an option that's given twice is refused, so that no file goes unread" with scenarios {
  (option, value) = each(
    ("--related", "other.csv"),
    ("--delegations", "other.csv"),
    ("--limits", "other.csv"),
    ("--window", "1"),
    ("--similarity", "100"),
  )
  with_tables(split, () => {
    write_file("other.csv", "supplier,related_to,reason,approver,giver,receiver,limit,from,until\n")
    expect run_command("{split.arguments()} --window 14 --similarity 50 {option} {value}")
      == refusal("{option} was given twice (see --help)")
  })
}

test "two tables of contracts are refused" with scenarios {
  expect audit(Tables { contracts: "" }, "--contracts contracts.csv")
    == refusal("--contracts was given twice (see --help)")
}

test "a report that can't be written exits with 3" with scenarios {
  with_tables(split, () => {
    process = start_command(split.arguments())
    process.close_output()
    expect process.wait_for_exit(1m) == 3
  })
}
