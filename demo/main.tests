import system { FakeLog, FakeStdout }

test "the player's buffers shrink and grow back, and keep what they hold" {
  var stdout = FakeStdout.new()
  code = with Console = edit stdout, Log = FakeLog.new() { main() }
  expect code == 0
  expect stdout.out.utf8_lossy().trim_end() == """
    rrrrrrrrrrrrrrrrrrrrrrrrrrrr....................  open Read-ahead
    rrrrrrrrrrrrrrrrrrrrrrrrrrrrtttttttttttttttttttt  open Thumbnails
    RRRRRRRRRRRRRRrrrrrrrrrrrrrrtttttttttttttttttttt  fill Read-ahead
      Thumbnails goes from 20 pages to 16
    RRRRRRRRRRRRRRrrrrrrrrrrrrrrttttttttttttttttssss  open Subtitles
    RRRRRRRRRRRRRRrrrrrrrrrrrrrrTTTTTTTTTTTTTTTTssss  fill Thumbnails
      Read-ahead goes from 28 pages to 20
    RRRRRRRRRRRRRRrrrrrrmmmmmmm.TTTTTTTTTTTTTTTTssss  open Menu
      Read-ahead goes from 20 pages to 28
    RRRRRRRRRRRRRRrrrrrrrrrrrrrrTTTTTTTTTTTTTTTTssss  close Menu
      Thumbnails goes from 16 pages to 20
    RRRRRRRRRRRRRRrrrrrrrrrrrrrrTTTTTTTTTTTTTTTTtttt  close Subtitles
    """
}
