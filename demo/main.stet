// A debugger on a Windows laptop, attached to a program in a Linux container.

import pathmap { PathMap, Rule }

fn main() {
  rules = [
    Rule { left: `C:\shop\`, right: "/app/" },
    Rule { left: `C:\shop\src\<dirs...>\<name>.ts`, right: "/app/dist/<dirs...>/<name>.js" },
    Rule { left: `C:\libs\<lib>\`, right: "/app/node_modules/<lib>/" },
  ]

  map = PathMap(rules, left: :windows, right: :posix)

  // Strict mode keeps a breakpoint from stopping in one file and being shown in another.
  Console.print("Breakpoints:")
  for file in [`c:\shop\src\cart\total.ts`, `C:\shop2\main.ts`, `C:\shop\dist\main.js`] {
    remote = map.translate_strict(file, :to_right) catch problem {
      Console.print("  not set in {file}: {problem}")
      continue
    }

    Console.print("  {file} is set in {remote}")
  }

  // A frame that no rule matches is shown as it came.
  Console.print("Stack frames:")
  for frame in ["/app/node_modules/money/round.js", "node:internal/main"] {
    local = map.translate(frame, :to_left) catch :no_rule { frame }
    Console.print("  {local}")
  }

  Console.print("Overlaps:")
  for overlap in map.overlaps(:to_right) { Console.print("  {overlap}") }

  Console.print("Paths that wouldn't survive the trip:")
  for stray in map.strays(:to_right) { Console.print("  {stray}") }
}
