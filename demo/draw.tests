import system { FakeLog, FakeStdout }

test "the drawing has the mix's five sides, one of them the window's" {
  var stdout = FakeStdout.new()
  code = with Console = edit stdout, Log = FakeLog.new() { main() }
  expect code == 0
  expect stdout.out.utf8_lossy() == """
    <svg viewBox='0 0 5 5' stroke-width='0.05'>
    <polygon points='1.00,1.33 2.84,1.95 3.08,0.54 2.00,0.00 1.00,0.00' fill='tan'/>
    <polyline points='1.00,1.33 2.84,1.95' stroke='black'><title>total and workable</title></polyline>
    <polyline points='2.84,1.95 3.08,0.54' stroke='black'><title>budget and total</title></polyline>
    <polyline points='3.08,0.54 2.00,0.00' stroke='black'><title>gravel and total</title></polyline>
    <polyline points='2.00,0.00 1.00,0.00' stroke='black'><title>the window's high end on axis 1</title></polyline>
    <polyline points='1.00,0.00 1.00,1.33' stroke='black'><title>cement</title></polyline>
    </svg>

    """
}
