import system { FakeLog, FakeStdout }

test "the bolt's weight follows the evidence" {
  var stdout = FakeStdout.new()
  code = with Console = edit stdout, Log = FakeLog.new() { main() }
  expect code == 0
  expect stdout.out.utf8_lossy() == """
    From the three catalogs:
      bolt: 40 g
      nut: 12 g
      washer: short of evidence
    Bolton copies Acme:
      bolt: 40 g -> disputed
    That leaves:
      nut: 12 g
      bolt: disputed (40 g has 3, 42 g has 2)
      washer: short of evidence
    Corey weighs its own parts:
      bolt: disputed -> 42 g
      washer: short of evidence -> 3 g
    Corey withdraws its bolt:
      nut: 12 g
      bolt: 40 g
      washer: 3 g
    Corey's new edition would change:
      washer: 3 g -> short of evidence
      pin: short of evidence -> 5 g
    With that edition:
      nut: 12 g
      bolt: 40 g
      pin: 5 g
    Corey now lists nut and pin.
    Dunn resells Bolton's parts, and checks them:
      clip: short of evidence -> 7 g

    """
}
