// Reads the command's reports of drawn offices back against the model.
import random { Rng }
import server/scenarios { run_command, write_file }
import /src/draws
import /src/model { Office }
import ./read_back
import ./tables { Tables, with_tables }

// Draws an office for each of 200 rounds. So that the draws are known to reach every kind of line,
// each of `phrases` has to come ten times in their reports.
fn check_reports(phrases: [Str], draw: fn(edit Rng, Int) -> Office) {
  tables = Tables { delegations: "", related: "Acme,Apex,same owner\n" }
  var rng = random.new(2027), reports = ""
  with_tables(tables, () => {
    for round in 0..200 {
      var office = draw(edit rng, round)
      office.drop_rival_grades()
      for (name, text) in read_back.files(office) { write_file(name, text) }
      contracts = if office.deals.is_empty() { "" } else { "--contracts contracts.csv" }
      run = run_command("{tables.arguments()} {contracts} --window {office.window}")
      expect run.exit_code == read_back.check(run.stdout, office) and run.stderr == ""
      reports.add(run.stdout)
    }
  })

  for phrase in phrases { expect reports.count(phrase) >= 10 }
}

test "the report says what the model finds" with scenarios {
  phrases = [
    "FLAGGED 2",
    "CLEARED 2",
    "RECURRING 2",
    "in full",
    "up to",
    "had no limit",
    "LEFTOVER 2",
    "of FLAGGED 2",
    "of RECURRING 2",
    "which one of their",
    "more than any of their",
  ]
  check_reports(phrases, (edit rng, round) => {
    if round % 2 == 0 { draws.draw_busy(edit rng) } else { draws.draw_long(edit rng) }
  })
}

test "the report says what the model finds of contracts" with scenarios {
  phrases = [
    "of CONTRACT 2",
    "With C10, C",
    "Project: any",
    "Honored, with",
    "contract not honored",
    "another supplier",
    "another project",
    "outside its period",
    "before it was signed",
    "over the ceiling",
  ]
  check_reports(phrases, (edit rng, _) => draws.draw_with_deals(edit rng))
}

test "the report says what the model finds of contracts with no ceiling or no end" with scenarios {
  phrases = [
    "no ceiling (from",
    "no ceiling (2026",
    "Signed close to C10, C",
    "With C",
    "Honored.",
    "outside its period",
    "over the ceiling",
    "over the signer's authority",
  ]
  check_reports(phrases, (edit rng, _) => draws.draw_with_blanks(edit rng))
}
