import system { FakeLog, FakeStdout }

test "the demo narrows the mixes to four corners, and then to none" {
  var stdout = FakeStdout.new()
  code = with Console = edit stdout, Log = FakeLog.new() { main() }
  expect code == 0
  expect stdout.out.utf8_lossy() == """
    + some cement     unbounded, dimension 3, 0 corners
    + some sand       unbounded, dimension 3, 0 corners
    + enough gravel   unbounded, dimension 3, 1 corner
    + fits the mixer  bounded, dimension 3, 4 corners
    + fills the form  bounded, flat, dimension 2, 3 corners
    + strong enough   bounded, flat, dimension 2, 3 corners
    + workable        bounded, flat, dimension 2, 4 corners
    + in budget       bounded, flat, dimension 2, 4 corners

    corner 0: (12/7, 24/7, 48/7)
    corner 1: (12/7, 36/7, 36/7)
    corner 2: (54/19, 58/19, 116/19)
    corner 3: (40/13, 58/13, 58/13)
    side [1, 3]: enough gravel
    side [2, 3]: in budget
    side [0, 1]: strong enough
    side [0, 2]: workable
    flat because of: fills the form, fits the mixer
    redundant: some cement, some sand

    no mix meets all of: enough gravel, extra strong, fills the form, in budget

    """
}
