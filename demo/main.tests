import system { FakeStdout }

test "the spare bytes save the quiet signal from spikes" {
  var stdout = FakeStdout.new()
  code = with Console = edit stdout { main() }
  expect code == 0

  printed = stdout.out.utf8_lossy()
  row = printed.lines().first_where(line => line.starts_with("ignition")) else panic("no row")
  [plain, spare, wider] = row.words().filter_map(word => word.to_float()) else panic("no figures")
  expect spare > plain + 15.0 and spare > wider + 15.0
}
