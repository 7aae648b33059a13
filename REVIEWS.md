# Reviews

## 2027-01-08, at 044c96d
I found one bug, which is about time, and no wrong answer or panic.

**Tried,** through a built caller:
- About 39,000 random maps of up to four rules, in all four pairs of styles, with dots, spaces, colons, devices, shares, `\\?\` and letters in both cases. On up to 500 paths for each, the searches missed no overlap, tie or stray, unless they gave up. Cleaning agreed with a model written from the ticket. A list's accepted paths came back as a model disk spelled them.
- Rules for a web project, Maven, photos and logs; 1,000 rules; no rules; malformed patterns; the empty path; a path of 200,000 names; and a list of 200,000 paths with as many already there.

### Bug: `strays` takes minutes on rules that have nothing in common
Both sides are POSIX, the call is `strays(:to_right)`, and there's a rule for each K from 0. Each rule pairs `src/` and the pattern below with `out/` and the same pattern.

| Pattern | Rules | One map | A map for each rule, in all |
|-|-:|-:|-:|
| `camK/<y>-<m>-<d>.<e>` | 1,000 | 59 s | 0.6 s |
| `camK/<y>-<m>-<d>_<h>-<i>.<e>` | 100 | 40 s | not timed |
| `camK/<y>-<m>-<d>_<h>-<i>.<e>` | 200 | 149 s | 12 s |

- **Right answer:** an empty list, in seconds. No two rules share a path on either side, so the last column does the same job. README.md says that the time depends on how alike the rules are, and gives 0.05 s for 1,000 that start differently, as these do.
- **What it did:** it gave the empty list after the time in the third column, and no `TooComplex`. `overlaps` on the 200 rules takes under 0.01 s.

### For the owner to decide
Each of these follows the ticket or README.md, but could hurt a user. I saw each happen. The first three need `clean_paths`.
1. **Cleaning can reach another drive, share or host,** where that comes after the path's start. With a rule for where they end up, these all translate: `file:///C:/../D:/x` as `file:///D:/x`, `https://a/../b/x` as `https://b/x`, and `\\.\UNC\nas\code\..\hr\a` as a file on the share `hr`. NOTES.md asks about those. It doesn't name `/C:/../D:/x` and `\??\C:\..\D:\x` on a Windows side, or `//nas/code/../hr/a` on a POSIX one, which do the same.
2. **A rule that spells out `./` never matches a cleaned path.** With `webpack:///./` to `/app/`, which README.md suggests, `webpack:///./src/x/../a.js` is `:no_rule`. Add `webpack:///` to `/ext/`, and `webpack:///./src/a.js` gives `/app/src/a.js`, but `webpack:///./src//a.js` gives `/ext/src/a.js` with no warning.
3. **Strict mode and lists don't give a path its cleaned form's answer,** though the ticket asks for that everywhere. With `/app/` to `C:\shop\`, `/app//a.c` is a `Stray`. So a debugger that uses strict mode still can't open the file. NOTES.md asks about this.
4. **A list accepts paths that overwrite each other on a real Windows disk.** With the same rule, it accepts both `/app/É.c` and `/app/é.c`, and both `/app/PROGRA~1/a` and `/app/Program Files/a`. It accepts `/app/a.c` when `C:\shop\.\A.c` or `\\?\C:\shop\A.c` is already there. The first pair is the likeliest in real files.
5. **A file can be accepted as a drive's root.** With `in/` to `D:\`, a list accepts the file `in` as `D:\`, beside `in/a.c`. With `D:\out\`, the two would clash.
