import system { FakeLog, FakeStdout }

test "the withdrawn record is held until its references are cleared" {
  var stdout = FakeStdout.new()
  code = with Console = edit stdout, Log = FakeLog.new() { main() }
  expect code == 0
  expect stdout.out.utf8_lossy().trim_end() == """
    After 48 sweeps, the stale title is "".
    freed block 0xf9a7000000000030 (48 bytes) is held by
      byte 0 of block 0xf9a7000000000000, which points at 0xf9a7000000000030
      root 1, which points at 0xf9a7000000000030
    With both cleared, a sweep holds 0 bytes.
    "Harbor maps, 1890" is still there.
    """
}
