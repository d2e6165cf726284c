import system { FakeLog, FakeStdout }

test "the demo points, snaps, grows and shrinks" {
  var stdout = FakeStdout.new()
  code = with Console = edit stdout, Log = FakeLog.new() { main() }
  expect code == 0
  expect stdout.out.utf8_lossy().trim_end() == """
    cursor max(a[]+b,  ,  cd) is on plus [1, 0, 1]
    cursor max(a+b,  [],  cd) is on missing [1, 1]
    snap   max(a+[b,  ,  c]d) to max([a+b,  ,  cd])
    grow   max(a+[b],  ,  cd) name
    grow   max([a+b],  ,  cd) sum
    grow   max[(a+b,  ,  cd)] arguments
    grow   [max(a+b,  ,  cd)] call
    shrink max[(a+b,  ,  cd)]
    shrink max([a+b],  ,  cd)
    shrink max(a+[b],  ,  cd)
    shrink max(a+b[],  ,  cd)
    """
}
