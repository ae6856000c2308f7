import system { FakeLog, FakeStdout }

test "the demo prints the edited file" {
  var stdout = FakeStdout.new()
  code = with Console = edit stdout, Log = FakeLog.new() { main() }
  expect code == 0
  expect stdout.out.utf8_lossy() == """
    # Written by hand.

    [server]
    site   = "example.org"
    port   = 8080    # Ask before changing the port.
    url    = site + ":" + port
    = oops, this line is broken

    [logging]
    file  = "server.log"
    # One of quiet, normal and loud.
    level = "loud"

    level = "loud" has moved from byte 198 to byte 221.
    Setting and removing the port: edits 0 and 1 overlap at byte 61.

    """
}
