import system { FakeLog, FakeStdout }

test "the demo prints the British text and what to review" {
  var stdout = FakeStdout.new()
  code = with Console = edit stdout, Log = FakeLog.new() { main() }
  expect code == 0
  expect stdout.out.utf8_lossy() == """
    COLOUR RETURNS TO PEARL HARBOR

    Grey skies hung over the harbour as Dr. Ann Center's neighbours organised
    the repainting. "We chose the color ourselves," she said. The bank sent a
    cheque, and the theatre in the town centre lent ladders. Check harbor.org
    for their favourite colours.

    The original is US.
    line 5: theatre is GB
    line 6: favourite is GB
    line 5: Check could be Cheque or Check
    line 1: HARBOR was spared (listed_name)
    line 3: Center was spared (likely_name)
    line 4: color was spared (quotation)
    line 5: harbor was spared (address)

    """
}
