import system { FakeLog, FakeStdout }

test "the demo explains each supplier's grade" {
  var stdout = FakeStdout.new()
  code = with Console = edit stdout, Log = FakeLog.new() { main() }
  expect code == 0
  expect stdout.out.utf8_lossy().trim_end() == """
    Alder: cautiously preferred, generously preferred
      approved: cleared, with 100% in favor
      preferred: cleared, with 100% in favor
      at levels above 0% and up to 100%: preferred / preferred
    Birch: cautiously approved, generously preferred
      approved: cleared, with 100% in favor
      preferred: undecided, with 19/30 in favor (partly: 1/3 of quality) (against: delivery)
      at levels above 0% and up to 19/30: preferred / preferred
      at levels above 19/30 and up to 65%: approved / approved
      at levels above 65% and up to 100%: approved / preferred
    Cedar: cautiously rejected, generously rejected
      approved: vetoed by safety, with 80% in favor (against: safety)
      preferred: vetoed by safety, with 80% in favor (against: safety)
      at levels above 0% and up to 100%: rejected / rejected
    Dogwood: cautiously approved, generously approved
      approved: cleared, with 100% in favor
      preferred: fell short, with 0% in favor (against: cost, quality, delivery, safety)
      at levels above 0% and up to 100%: approved / approved
    """
}
