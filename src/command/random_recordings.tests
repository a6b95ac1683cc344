// Random recordings of snapshots, compared with a plain account of the rules.
import random
import server/scenarios { CommandResult, run_command, write_file }
import ../main { as_comments, file_text, listing, with_tool }
import ../snapshot_account { Account, RecordingFile }

fn expect_account(options: Str, files: [RecordingFile], account: Account, edit rng: random.Rng) {
  listed = listing(account.unread)
  trace = if account.samples.is_empty() { [] } else { ["# {account.options}"] + account.samples }
  exit_code: u8 = if trace.is_empty() { 2 } else if listed.is_empty() { 0 } else { 1 }

  operands = files.map(file => file.name).join(" ")
  input = file_text(files[0].lines())
  limits = ["", "--max-scale 40 --stall-cost 1s", "--max-gap 0.0001"][rng.below(3)]
  with_tool(() => {
    for file in files[1..] { write_file(file.name, file_text(file.lines(), "\r\n")) }
    printed = run_command("{options} --print-trace {limits} {operands}", input: input)
    expect printed.stdout == file_text(trace) + as_comments(listed)
    expect printed.exit_code == exit_code

    direct = run_command("{options} {limits} {operands}", input: input)
    if trace.is_empty() {
      expect direct.exit_code == 2 and direct.stdout == listed
      return
    }

    // The two differ only in the unread lines, which the trace has as comments.
    replayed = run_command("{account.options} {limits}", input: printed.stdout)
    is_refused = replayed.exit_code == 2
    expect direct == CommandResult {
      exit_code: if is_refused { 2 } else { exit_code },
      stdout: replayed.stdout + (if is_refused or listed.is_empty() { "" } else { "\n" }) + listed,
      stderr: replayed.stderr,
    }
  })
}

test "any recordings give the trace of a plain account, and that trace's advice" with scenarios {
  set_time_limit(120s)
  var rng = random.new(each(0..200))
  files = snapshot_account.random_files(edit rng)
  expect_account("--snapshots", files, snapshot_account.account_of(files, per_mille: 10), edit rng)
}

test "so do recordings whose zones drift, whatever --max-drift is" with scenarios {
  set_time_limit(120s)
  var rng = random.new(each(0..200))
  var files = snapshot_account.random_files(edit rng)
  per_mille = [0, 1, 10, 250][rng.below(4)]
  snapshot_account.add_drift(edit files, per_mille, edit rng)
  account = snapshot_account.account_of(files, per_mille)
  expect_account("--snapshots --max-drift {per_mille}e-3", files, account, edit rng)
}

test "so do recordings that garble, repeat or lack any kind's counter" with scenarios {
  set_time_limit(120s)
  var rng = random.new(each(0..200))
  var files = snapshot_account.random_files(edit rng)
  snapshot_account.spoil_counters(edit files, edit rng)
  expect_account("--snapshots", files, snapshot_account.account_of(files, per_mille: 10), edit rng)
}
