import system { FakeLog, FakeStdout }

test "the demo tells what happened to the sheep" {
  var stdout = FakeStdout.new()
  code = with Console = edit stdout, Log = FakeLog.new() { main() }
  expect code == 0
  expect stdout.out.utf8_lossy() == """
    frames 1-2: 3 is a duplicate of Dolly
    frame 3: Shaun is missed
    frame 4: Dolly switches from 1 to 2
    frame 4: Shaun is found again
    frame 4: Shaun switches from 2 to 1
    frame 4: Dolly and Shaun have swapped
    frame 5: 4 is a phantom
    misses 1, phantoms 3, breaks 1
    switches 2, swaps 1
    Dolly is best paired with 1, for 4 frames
    Shaun is best paired with 2, for 3 frames
    MOTA 57.1%, IDF1 46.7%

    """
}
