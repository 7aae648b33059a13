# pathmap
pathmap is a Stet package for programs that have to translate paths between one machine's layout and another's, such as debuggers and sync tools. You give it rules, each of which pairs two wildcard patterns. It translates a path in either direction, and finds example paths that wouldn't survive the trip there and back. It works on text alone, and never touches a disk.

## Translating a path
Add the package with `stet add DIR local/pathmap`, where DIR is this folder. Then make a map from your rules, and give it a path and a direction, which is `:to_right` or `:to_left`.

```stet
import local/pathmap { PathMap, Rule }

fn main() {
  map = PathMap([
    Rule { left: "src/", right: "/app/" },
    Rule { left: "src/<dirs...>/<name>.ts", right: "/app/dist/<dirs...>/<name>.js" },
  ])

  Console.print(map.translate_strict("src/cart/total.ts", :to_right))
  Console.print(map.translate_strict("/app/logo.png", :to_left))
  for stray in map.strays(:to_right) { Console.print("{stray}") }
}
```
```text
/app/dist/cart/total.js
src/logo.png
src/dist/x/y.js goes to /app/dist/x/y.js by rules[0], which comes back as src/x/y.ts by rules[1]
```

Both rules match `src/cart/total.ts`, and the second wins because it's more specific. The last line shows a *stray*, which is a path that translates but doesn't come back as itself. `translate_strict`, or *strict mode*, refuses such a path, so use it wherever a wrong path would do harm. demo/main.stet is a longer example.

### Calls
| Call | What it does | How it fails |
|-|-|-|
| `PathMap(rules, left, right, clean_paths)` | Makes a map. Only `rules` is required | `BadRule` |
| `translate(path, direction)` | Returns the path on the other side | `Refusal` |
| `translate_strict(path, direction)` | Does the same, but only if the result translates back to the same path | `Refusal`, or a `Stray` that says where it went |
| `explain(path, direction)` | Translates the path, and says which rule won | `Refusal` |
| `translate_all(paths, direction, existing)` | Translates a list strictly, and holds back the paths that would clash with each other, or with any that are already there | It doesn't |
| `overlaps(direction)` | Lists the pairs of rules that match a common path, with an example, and says whether one is more specific, they tie, or a third rule settles it | `TooComplex` |
| `strays(direction)` | Lists a stray for each rule, and each rule that gets in its way | `TooComplex` |

A `Refusal` is `:no_rule`, `:tie(rules)` or `:unwritable(rule)`. The last means that a piece of the path would mean something else, as `a\b` or `aux.c` would on Windows. Rules and listed paths are identified by their positions, from 0. Every failure, `Answer`, `Overlap` and `Stray` prints as a sentence.

### Patterns
| Write | To match |
|-|-|
| `src/main.c` | Just that path |
| `src/` | That folder and everything in it, but never `src2` |
| `pkg/<name>/lib` | One folder or file |
| `test_<name>.py` | Part of a name, at least one character long |
| `<dirs...>/Makefile` | Any number of whole names, including none |
| `<<` and `>>` | The characters `<` and `>` |

- A rule's two sides have the same wildcards, once each, in any order. If one side ends in a separator, so must the other.
- What a wildcard matches is a *piece*. If a path can be cut in several ways, earlier wildcards take as much as they can, so `<stem>.<ext>` cuts `a.test.js` at its last dot.
- No wildcard matches `.`, `..` or an empty name, so `src/../secret` doesn't match `src/`. A pattern can spell them out, as `../lib/` does, or you can [have paths cleaned](#cleaning-paths).
- Each side is `:posix` unless you say `left: :windows` or `right: :windows`. A Windows side reads both kinds of slash, writes `\`, and ignores the case of ASCII letters.

**The most specific rule wins,** wherever it is in the list. One pattern is more specific than another if the other matches all of its paths, and more. Neither `src/` nor `<dirs...>/<name>.ts` is, so they tie on `src/a.ts`. To settle that, add a rule for what they share, which is `src/<dirs...>/<name>.ts`.

## What's proved
These hold for every call that returns, within the [limits](#limits). It isn't proved that no call panics. The [detailed rules](#detailed-rules) say what special names, cleaning and clashes are.

- **Matching.** A pattern matches a path exactly when there's some way to fill its wildcards that gives the path.
- **Whole names.** A rule that starts with a folder, such as `src/`, is only used for that folder and the paths in it. Any other name that it spells out is a whole name of the path.
- **The most specific rule.** The rule that's used matches the path, and any other that matches it also matches all of that rule's paths. In any order of the rules, one wins exactly when the package finds it more specific than every other match. Otherwise the tie lists just the matching rules that none beats.
- **Pieces.** The translation is the rule's other pattern, filled with exactly the pieces that the path had. A final separator is kept, unless the result is empty. A path is only `:unwritable` if a piece would mean something else there, or is in a special name on either side.
- **No way out.** If the rule's other pattern starts with a folder, such as `/app/`, the translation is in that folder. After it comes no empty name, `.` or `..`, unless the pattern spells that out. No piece adds a separator, a zero byte or, on Windows, a control character or any of `:*?"<>|`.
- **Special names.** No wildcard stands for any part of a special name, in a path that's translated or in its translation. If either has one, the rule spells it out.
- **Strict mode.** A path is translated exactly when it translates back to the same path, which is checked on every call. So two different paths never get the same text. "The same path" overlooks only a final separator, and on Windows the kind of slash and the case of ASCII letters.
- **Lists.** Each path gets strict mode's answer, unless it passes strict mode and has a clash. Every clash is real, with the other path that it names. For a respelled folder, that's checked on every call. No clash of the other two kinds is missed, or reported as a later kind, in any order of the lists. So an accepted path overwrites nothing but its own copy, and finds no file where it needs a folder, or the reverse.
- **Cleaning.** A path is only cleaned if the option is on and no rule matches it. Then `translate` and `explain` give it the answer of its cleaned form, with a first `./` put back if any rule matches that. Unless the path is left alone, that form has, apart from the `./`, just the names that the steps of cleaning leave, and a final separator where they call for one. The path's start is never changed, lost or gained.
- **Real examples.** Each example is checked before it's returned. Both rules match an overlap's example. A rule is called more specific exactly when the package finds it so, and then it has no path that the other lacks. No rule wins the example of a tie, and on a settled example a third rule beats one of the two. A stray doesn't come back, and its `there` and `back` are what `explain` gives.

If a path had to be cleaned, the first six are about its cleaned form. Where a pattern has `<<` or `>>`, some are proved of the pattern as the package read it, and not of your text.

## What's only tested
Most of these are compared with a slow model, on small random rules in both styles. It's tested, and not proved, that:
- The searches miss no overlap and no tie, and each rule with strays gets an example for each rule in its way. So an empty list of strays is good evidence, and not a proof.
- The package notices whenever one pattern has all of another's paths. A slip there could report a needless tie, or miss one between patterns with the same paths.
- A list's respelled folders are all found, in any order of the lists, so each accepted path comes back as a model disk spells it.
- The right texts are refused as patterns, including one with a wildcard that's repeated or on just one side. If such a rule slipped through, a translation would panic rather than overwrite or lack a piece. Of an accepted pattern, it's proved that writing it out again gives the names in your text.
- Earlier wildcards take all that they can in a translation. That's only proved of matching.
- Windows paths are written with `\`. Only a root, or a cleaned path whose last name was `.` or `..`, gains a final separator.
- A program that opens a translated URL gets a file in the rule's folder. That's tried on short names made of dots, escapes, tabs and `\?#`, since "No way out" is proved only of the URL's text.
- `clean_paths` changes neither search, nor which paths strict mode and lists accept.

## Detailed rules
A *drive* is a name of one ASCII letter and a colon. A *URL* is a path, in either style, whose first name ends in a colon and isn't a drive. NOTES.md has a few rarer rules.

### Translating a whole list
A sync tool should give `translate_all` every path that it means to write, and any that are already on the far side. It gets an `Answer` for each path, in order, and can write the accepted ones in any order.

```stet
import local/pathmap { PathMap, Rule }

fn main() {
  map = PathMap([Rule { left: "in/", right: `D:\out\` }], right: :windows)
  paths: List<Text> = ["in/lib/", "in/lib/a.c", "in/xt_MARK.h", "in/xt_mark.h", "in/pod/a.pod"]
  existing: List<Text> = [`D:\out\lib\a.c`, `D:\out\Pod\`]
  for at, answer in map.translate_all(paths, :to_right, existing) {
    match answer {
      :accepted(there) => Console.print("copy {paths[at]} to {there}")
      :refused(_) | :stray(_) | :clash(_) => Console.print("skip {paths[at]}: {answer}")
    }
  }
}
```
```text
copy in/lib/ to D:\out\lib\
copy in/lib/a.c to D:\out\lib\a.c
skip in/xt_MARK.h: the path would be in the same place as paths[3]
skip in/xt_mark.h: the path would be in the same place as paths[2]
skip in/pod/a.pod: the path wouldn't come back with its folders spelled as in existing[1]
```

**A folder needs its final separator, in both lists,** and so does a share such as `\\nas\code\`. Without one it's taken for a file, and clashes with everything in it, unless on the far side it's a root or the empty path. A Windows path with no final separator is a root only if it's a drive, or `\\?\` and one name that's a drive or begins `Volume{`, in upper or lower case. So `COM1:` and `\\?\COM10` are files.

`:refused` and `:stray` hold what strict mode fails with, and such a path takes no further part. Each other path's translation is compared with the rest, even those that clash themselves, and with every existing path. A `Clash` has the first `kind` below that holds with any of them. Its `other` is one that it holds with, as `:listed(position)` or `:existing(position)`.

| Kind | When it holds |
|-|-|
| `:same_place` | The other is the same path on the far side, but doesn't translate back to this one. So a path may overwrite its own earlier copy, or be listed twice |
| `:file_and_folder` | One of the two is a file, and the other is a folder at the same place, or lies anywhere under it |
| `:respelled_folder` | The two start with the same names, and with the other's spelling of those, this path wouldn't translate back. Windows keeps the spelling that a folder was first made with. This can hold for just one of the two |

### Cleaning paths
Compilers record paths such as `/app/build/../src/a.c` and `/app//a.c`. If you make the map with `clean_paths: true`, a path that no rule matches gets the answer of its cleaned form. One that any rule matches as you gave it keeps its answer, even a refusal.

```stet
import local/pathmap { PathMap, Rule }

fn main() {
  map = PathMap([Rule { left: "/app/", right: `C:\shop\` }], right: :windows, clean_paths: true)
  Console.print(map.translate("/app/build/../src//a.c", :to_right))
}
```
```text
C:\shop\src\a.c
```

Cleaning takes these steps, and on Windows either kind of slash counts throughout.
1. It keeps the path's *start*. That's its leading separators, or a first name with a colon in it and the separators after that, as in `file:///`. On Windows, a drive's start has just one separator, as in `C:\`, and exactly two leading separators take in the next two names, as in `\\nas\code\`. The start then takes in these, in order:
   - A URL's host, which is the next name if exactly two separators follow its first, as in `https://a/`.
   - On Windows, the two names after `\\.\UNC\`, in upper or lower case.
   - A drive that comes straight after any start, as in `file:///C:/` or `/C:/`.
2. After the start, it drops each empty name and each `.`. Then each `..` goes, along with the name before it. It stays if that name is `..` too, or there's none after the start.
3. If the path ended in a separator, or its last name was `.` or `..`, the result ends in a separator, unless it's empty.

A path is left alone if those steps would change its start, as they would for `x\..\C:\a` and `file:///x/../D:/a`, or if it's a Windows path that begins with `\\?\` or `\??\`.

**A first `./` is tried too.** If a path is cleaned, and its first name after the start is `.`, the cleaned form is first tried with that `./` put back. If any rule matches that, its answer stands, even a refusal. So `webpack:///./src//a.js` goes by a rule for `webpack:///./`, and not by one for `webpack:///`.

**Strict mode and lists accept no more paths with the option.** `/app//a.c` would come back as `/app/a.c`, and not as itself. So if its cleaned form translates, it's a `Stray`, whose `path` is as you gave it, and whose `there` and `back` are the cleaned form's. Otherwise it gets the cleaned form's refusal. A list's existing paths are compared as they're spelled, and the two searches keep their answers, so `strays` lists no path that needs cleaning.

### Special names
Windows and URLs read some names as something else. On a Windows side, a name is *special* if any of these holds:
- It ends in a dot or a space, which Windows drops.
- What comes before its first dot (or all of it), less any final spaces, is a device. Those are `CON`, `PRN`, `AUX`, `NUL`, `CONIN$`, `CONOUT$`, and `COM` or `LPT` with one of `123456789¹²³`, in any case of ASCII letters.
- It has colons, and one of the parts that they cut it into is special, as in `C:nul`.

`file:///srv/app/%2e%2e/a` means `/srv/a`. So in a URL, a name is special if either of these holds, and a URL on a Windows side has both kinds:
- It has a byte below 32.
- It has the part `..`, once `%2e`, `%2f` and `%5c` are decoded, in upper or lower case, and it's cut at each of `/\?#`.

If a wildcard stands for all or part of a special name, in the path that's given or the one that's written, the winning rule refuses it as `:unwritable`, and no other rule is tried. The names under a folder pattern count as a wildcard's. A pattern may spell a special name out in full, so `/dev/null` can pair with `NUL`. Special names play no part in which rules match, win, tie or overlap, so an overlap's example may have one.

**To carry a file such as `aux.c`,** start the Windows pattern with `\\?\`, as in `\\?\D:\in\`. Windows takes names literally there, so none is special. A given path that starts with `//?/` is exempt too, but Windows itself needs the backslashes, which written paths always have.

## Limits
### Rules and overlaps
- **A rule for files also renames a folder, but not what's in it,** since no pattern can ask for files alone. With the first example's rules, the folder `/app/dist/chart.js/` becomes `src/chart.ts/`, while its `a.png` becomes `src/dist/chart.js/a.png`, and its `b.js` becomes `src/chart.js/b.ts`. A list accepts all three.
- **A settled overlap's example may still be a tie with a third rule.** `src/<d...>/<n>.<e>` settles `src/` and `<d...>/<n>.ts` on `src/x.ts`, because it beats the first of them. But it ties with the second, so that path is refused. That tie is listed as an overlap too.

### Windows
- **There's no wildcard for a drive's letter.** If you pair `<drive>:\` with `/mnt/<drive>/`, then `C:\` becomes `/mnt/C/`, and `/mnt/wsl/a` becomes `wsl:\a`. So write a rule for each drive, such as `C:\` with `/mnt/c/`.
- **With a pattern for a stream, a file's name can become a drive.** If you pair `meta/<d...>/<f>` with `<d...>\<f>:meta`, even strict mode turns `meta/c` into `c:meta`, which Windows reads as a file on drive C.
- **Strict mode can give two paths one file.** `a.c` and `A.c` each translate, since it takes a whole list to show that clash. A short name such as `PROGRA~1` passes too, though it may be another name for some other file.

### URLs
- **Nothing is escaped or unescaped.** `my%20file.js` keeps that name in either direction, and never becomes `my file.js`.
- **A Windows side writes a URL with backslashes,** as in `file:\\\srv\app\a`.
- **A browser misreads some names that aren't special,** and strict mode accepts them. On a POSIX side, one is `.. ` with a final space. A browser drops a space at the end of a URL, so `file:///srv/app/.. ` means `/srv/`. The names `%2e` and `a#b` stay in the folder, but may mean the same file as another path.

### Lists
- **No clash is seen between two ways to one file.** Those are links, short names, the case of letters beyond ASCII, as in `É.c` and `é.c`, and folders that are reached both as `out/` and `./out/`, or as `D:\` and `\\?\D:\`. The proofs don't cover those, or a folder that's listed without its final separator.

### Cleaning
- **On a real disk, `..` after a link may lead elsewhere.** If `/app/build` is a link to `/tmp/build`, then `/app/build/../src/a.c` is really `/tmp/src/a.c`.
- **A share isn't recognized inside a URL, or on a POSIX side,** so `..` can undo it there. `file://nas/code/../hr` is cleaned to `file://nas/hr`.
- **Only a first `./` is put back,** so a rule for `a/./b/` matches no cleaned path.
- **A path can be cleaned into one that begins with `\??\`.** `\x\..\??\D:\a` becomes `\??\D:\a`, which Windows reads as a file on drive D. Strict mode doesn't accept it.

### Time and memory
These times were measured on one machine. Translating takes about a microsecond with ten rules. With many more, it only tries those whose first folders the path has.

Cleaning takes time in step with a path's length, and under 0.1 s for 400,000 names. A list's time and memory grow about in step with the total length of both lists, even if every path clashes or one is very deep. With one rule, a million paths of 60 bytes to Windows took 4 s and 650 MB.

**The searches suit up to a few hundred rules that share one path.** They compare pairs of rules, so their time depends on how alike the rules are. For `strays`, rules that start with different folders on both sides take about as long together as apart. Those folders are the names before the first with a wildcard. In this table, both sides are POSIX, and there's a rule for each K.

| Patterns | Rules | `overlaps` | `strays` |
|-|-:|-:|-:|
| Start differently, as `src/pK/` do | 1,000 | 0.01 s | 0.004 s |
| Start differently, with more wildcards, as `src/camK/<y>-<m>-<d>.<e>` do | 1,000 | 0.01 s | 0.8 s |
| End differently, as `src/<d...>/<n>.eK` do | 1,000 | 0.01 s | 0.1 s |
| Differ only between wildcards, as `src/<d...>/tK_<n>.c` do | 1,000 | 0.5 s | 1.3 s |
| All overlap, as `src/<d...>/pK/` do | 100 | 0.03 s | 0.9 s |
| All tie, as `out/` does with itself | 400 | 3 s | 7 s |

Twice the rules take `strays` twice as long in the first two rows. Otherwise they take four or five times as long in the first four, and eight times in the last two.

**A search gives up with `TooComplex`** if one pair needs more than `max_tries` examples, which is a million unless you pass it. That can happen once a pattern has six or seven wildcards. Four for many names can be enough, if the pattern shares a path with one that has three for one name, as `logs/<y>/<m>/<d>` does. It can also happen if `strays` has to try a long name in every mix of upper and lower case.
