import system { FakeDisk, FakeStdout }

with Fs, Disk, FileInfo, FileControl = FakeDisk.new()

test "the auditor's replay shows the desk's day" {
  var stdout = FakeStdout.new()
  with Console = edit stdout {
    run_desk(grants.fake_folder())
    audit(grants.fake_folder().readable)
  }

  expect stdout.out.utf8_lossy() == """
    R2 is cancelled
    L2 is released from 50 of R3
    1. L1 lends 250 ACME to Birch
    2. L2 lends 600 ACME to Cedar
    3. R1 recalls 200 from L1, 130 from L2
    4. R3 recalls 100 from L2
    5. T1 settles 150 of R1
    6. T2 settles 180 of R1, 20 of R3
    7. W1 withdraws from R3, and releases 50 of R3 on L2
    L1 has 50 open, and owes 0
    L2 has 450 open, and owes 30
    R1 is waiting for 0
    R3 is waiting for 30

    """
}
