# pathmap
A Stet package that maps paths between two layouts through pairs of wildcard patterns, in either direction, and finds example paths that wouldn't survive the trip. It's for debuggers, sync tools and the like, and never touches a disk.

Add it with `stet add DIR local/pathmap`, where DIR is this folder. demo/main.stet is a longer example.

```stet
import local/pathmap { PathMap, Rule }

fn main() {
  map = PathMap([
    Rule { left: "src/", right: "/app/" },
    Rule { left: "src/<dirs...>/<name>.ts", right: "/app/dist/<dirs...>/<name>.js" },
  ])

  Console.print(map.translate_strict("src/cart/total.ts", :to_right))
  Console.print(map.translate_strict("/app/logo.png", :to_left))
  for stray in map.strays(:to_right) { Console.print("{stray}") }
}
```
```text
/app/dist/cart/total.js
src/logo.png
src/dist/x/y.js goes to /app/dist/x/y.js by rules[0], which comes back as src/x/y.ts by rules[1]
```

## Patterns
| Write | To match |
|-|-|
| `src/main.c` | Just that path |
| `src/` | That folder and everything in it, but never `src2` |
| `pkg/<name>/lib` | One folder or file |
| `test_<name>.py` | Part of a name, at least one character long |
| `<dirs...>/Makefile` | Any number of whole names, including none |
| `<<` and `>>` | The characters `<` and `>` |

- A rule's two sides have the same wildcards, once each, in any order. If one side ends in a separator, so must the other.
- If a path can be cut in several ways, earlier wildcards take as much as they can: `<stem>.<ext>` cuts `a.test.js` at its last dot.
- Paths aren't normalized, and no wildcard matches `.`, `..` or an empty name, so `src/../secret` doesn't match `src/`. A pattern can spell them out, as `../lib/` and `webpack:///./` do.
- Each side is `:posix` unless you say `left: :windows` or `right: :windows`. A Windows side reads both kinds of slash, writes `\`, and ignores the case of ASCII letters. `<drive>:\` pairs with `/mnt/<drive>/`.

**The most specific rule wins,** wherever it is in the list. One pattern is more specific than another if the other matches all of its paths, and more. Neither `src/` nor `<dirs...>/<name>.ts` is, so they tie on `src/a.ts`. To settle that, add a rule for what they share: `src/<dirs...>/<name>.ts`.

## Calls
A direction is `:to_right` or `:to_left`. Rules are identified by their positions, from 0. Every failure, Overlap and Stray prints as a sentence.

| Call | What it does | How it fails |
|-|-|-|
| `PathMap(rules, left, right)` | Reads the rules | `BadRule` |
| `translate(path, direction)` | Returns the path on the other side | A `Refusal`: `:no_rule`, `:tie(rules)`, or `:unwritable(rule)` if a piece would mean something else there, as `a\b` would on Windows |
| `translate_strict(path, direction)` | The same, but only if the result translates back to the same path | A `Refusal`, or a `Stray` that says where it went |
| `explain(path, direction)` | Like `translate`, and says which rule won | A `Refusal` |
| `overlaps(direction)` | Lists the pairs of rules that match a common path, with an example, and says which is more specific or that they tie | `TooComplex` |
| `strays(direction)` | Lists example paths that translate but don't come back | `TooComplex` |

Translating tries each rule in turn, and takes about a microsecond with ten rules. The two searches compare every pair of rules, which takes under a second for a thousand. They fail with `TooComplex` if one pair needs more than `max_tries` examples (a million, unless you pass it), which can happen once a pattern has more than about eight wildcards.

## What's proved
These hold for every call that returns.
- A name that a pattern spells out matches only a whole name of the path.
- The rule that's used matches, and is more specific than every other that does. If there's such a rule, it's chosen, in any order of the rules. If rules match and there isn't, a tie is reported. The comparison of two patterns, and the list of rules in a tie, are only tested.
- Strict mode translates a path exactly when it translates back to the same path, which it checks on every call. So two different paths never get the same text as their translation.
- Whatever a wildcard captured, the name that it's written into isn't empty, `.` or `..`, and gets no separator from it.
- Both rules match an overlap's example, no rule wins the example of a tie, and a stray path translates and doesn't come back. Each example is checked before it's returned.

## What's only tested
Reading patterns, and splitting and joining paths, have tests of their own. These are compared with a slow model, on random rules in both styles:
- A pattern matches all the paths that it should, and its pieces arrive unchanged.
- Which of two patterns is more specific.
- The searches miss no overlap, no tie and no rule that has strays. An empty list of strays is good evidence and not a proof, so use strict mode where a wrong path would do harm.
