import system { FakeLog, FakeStdout }

test "the demo sets up a hotel's plan, and dials it" {
  var stdout = FakeStdout.new()
  status = with Console = edit stdout, Log = FakeLog.new() { main() }
  expect status == 0
  expect stdout.out.utf8_lossy().lines() == [
    "9 is refused: it clashes with the stored code \"911\"",
    "Free codes: 8 of length 1, 89 of length 2, 899 of length 3",
    "Garden room gets 910",
    "Tower room gets 912",
    "Free codes: 8 of length 1, 89 of length 2, 897 of length 3",
    "Reception moves to 00",
    "Concierge gets 01",
    "Porter gets 02",
    "Free codes: 8 of length 1, 96 of length 2, 967 of length 3",
    "01 rings Concierge",
    "93 is a wrong number",
    "911 rings Emergency",
    "9120002 reads as Tower room, Reception, Porter",
  ]
}
