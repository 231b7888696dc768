import system { FakeLog, FakeStdout }

test "the demo restates both censuses, and compares them" {
  var stdout = FakeStdout.new()
  code = with Console = edit stdout, Log = FakeLog.new() { main() }
  expect code == 0
  expect stdout.out.utf8_lossy().trim_end() == """
    The 2000 census in the wards of 2020
    Center: 381 (estimated)
    North: 1533 (estimated)
    Riverside: 286 (estimated)
    Seafront: 760
    West: 63 (estimated)
    unmapped from Moor in 2000: 21 (estimated)
    total: 3044

    The 2020 census in the wards of 2000
    Dock: 417 (estimated)
    Hill: 1330 (estimated)
    Mill: 1220 (estimated)
    Moor: 90 (partial)
    Pier: 288 (estimated)
    total: 3345

    What can be said without assuming any split
    [Dock, Pier] -> [Seafront]: 760, then 705
    [Hill, Mill] -> [Center, North, Riverside]: 2200, then 2550
    not comparable: 84, then 90
    """
}
