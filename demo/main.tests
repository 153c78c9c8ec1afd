import system { FakeLog, FakeStdout }

test "the demo reports every status, and acts on the two missing assets" {
  var stdout = FakeStdout.new()
  code = with Console = edit stdout, Log = FakeLog.new() { main() }
  expect code == 0
  expect stdout.out.utf8_lossy().lines() == [
    "scope-1: found",
    "scale-2: missing",
    "drill-3: misplaced",
    "lathe-4: missing",
    "crate-5: unchecked",
    "look for drill-3 in: lab",
    "not in the register: kettle-9",
    "ticket for the spring audit: scale-2 is missing from the lab",
    "mail to ann: have you seen scale-2?",
    "ticket for the spring audit: lathe-4 is missing from the shop",
    "to follow up by hand: notice failed for lathe-4: it has no custodian",
  ]
}
