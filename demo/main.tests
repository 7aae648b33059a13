import system { FakeLog, FakeStdout }

test "the demo sets one breakpoint, and explains the rest" {
  var stdout = FakeStdout.new()
  code = with Console = edit stdout, Log = FakeLog.new() { main() }
  expect code == 0
  printed = stdout.out.utf8_lossy()
  expect printed.lines().map(line => line.trim()) == [
    "Breakpoints:",
    `c:\shop\src\cart\total.ts is set in /app/dist/cart/total.js`,
    `not set in C:\shop2\main.ts: no rule matches the path`,
    `not set in C:\shop\dist\main.js: C:\shop\dist\main.js goes to /app/dist/main.js by rules[0], which comes back as C:\shop\src\main.ts by rules[1]`,
    "Stack frames:",
    `C:\libs\money\round.js`,
    "node:internal/main",
    "Overlaps:",
    `rules[0] and rules[1] both match C:\shop\src\x\y.ts, and rules[1] is more specific`,
    "Paths that wouldn't survive the trip:",
    `C:\shop\dist\x\y.js goes to /app/dist/x/y.js by rules[0], which comes back as C:\shop\src\x\y.ts by rules[1]`,
    `C:\shop\node_modules\x goes to /app/node_modules/x by rules[0], which comes back as C:\libs\x by rules[2]`,
  ]
}
