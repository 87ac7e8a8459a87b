import system { FakeLog, FakeStdout }

test "the demo prints its instructions, and then the amended bylaws" {
  var stdout = FakeStdout.new()
  code = with Console = edit stdout, Log = FakeLog.new() { main() }
  lines = stdout.out.utf8_lossy().lines().map(line => "{line}")
  expect code == 0
  expect lines[4] == " 3. In section 2(b), strike “$10” and insert “$15”."
  expect lines[13] == "10. In section 5, strike “present”."
  expect lines.has("  (b)  Seven members, one of whom is the Chair, make a quorum.")
}
