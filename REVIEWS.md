# Reviews

## 2027-01-08, at 044c96d
I found one bug, which is about time, and no wrong answer or panic.

**Tried,** through a built caller:
- About 39,000 random maps of up to four rules, in all four pairs of styles, with dots, spaces, colons, devices, shares, `\\?\` and letters in both cases. On up to 500 paths for each, the searches missed no overlap, tie or stray, unless they gave up. Cleaning agreed with a model written from the ticket. A list's accepted paths came back as a model disk spelled them.
- Rules for a web project, Maven, photos and logs; 1,000 rules; no rules; malformed patterns; the empty path; a path of 200,000 names; and a list of 200,000 paths with as many already there.

### Bug: `strays` takes minutes on rules that have nothing in common
Both sides are POSIX, the call is `strays(:to_right)`, and there's a rule for each K from 0. Each rule pairs `src/` and the pattern below with `out/` and the same pattern.

| Pattern | Rules | One map | A map for each rule, in all |
|-|-:|-:|-:|
| `camK/<y>-<m>-<d>.<e>` | 1,000 | 59 s | 0.6 s |
| `camK/<y>-<m>-<d>_<h>-<i>.<e>` | 100 | 40 s | not timed |
| `camK/<y>-<m>-<d>_<h>-<i>.<e>` | 200 | 149 s | 12 s |

- **Right answer:** an empty list, in seconds. No two rules share a path on either side, so the last column does the same job. README.md says that the time depends on how alike the rules are, and gives 0.05 s for 1,000 that start differently, as these do.
- **What it did:** it gave the empty list after the time in the third column, and no `TooComplex`. `overlaps` on the 200 rules takes under 0.01 s.

### For the owner to decide
Each of these follows the ticket or README.md, but could hurt a user. I saw each happen. The first three need `clean_paths`.
1. **Cleaning can reach another drive, share or host,** where that comes after the path's start. With a rule for where they end up, these all translate: `file:///C:/../D:/x` as `file:///D:/x`, `https://a/../b/x` as `https://b/x`, and `\\.\UNC\nas\code\..\hr\a` as a file on the share `hr`. NOTES.md asks about those. It doesn't name `/C:/../D:/x` and `\??\C:\..\D:\x` on a Windows side, or `//nas/code/../hr/a` on a POSIX one, which do the same.
2. **A rule that spells out `./` never matches a cleaned path.** With `webpack:///./` to `/app/`, which README.md suggests, `webpack:///./src/x/../a.js` is `:no_rule`. Add `webpack:///` to `/ext/`, and `webpack:///./src/a.js` gives `/app/src/a.js`, but `webpack:///./src//a.js` gives `/ext/src/a.js` with no warning.
3. **Strict mode and lists don't give a path its cleaned form's answer,** though the ticket asks for that everywhere. With `/app/` to `C:\shop\`, `/app//a.c` is a `Stray`. So a debugger that uses strict mode still can't open the file. NOTES.md asks about this.
4. **A list accepts paths that overwrite each other on a real Windows disk.** With the same rule, it accepts both `/app/É.c` and `/app/é.c`, and both `/app/PROGRA~1/a` and `/app/Program Files/a`. It accepts `/app/a.c` when `C:\shop\.\A.c` or `\\?\C:\shop\A.c` is already there. The first pair is the likeliest in real files.
5. **A file can be accepted as a drive's root.** With `in/` to `D:\`, a list accepts the file `in` as `D:\`, beside `in/a.c`. With `D:\out\`, the two would clash.

## 2027-01-08, at c921351
A second review, of what the first didn't try. I found one small bug, and no panic. The code hasn't changed since the first, so its findings stand.

**Tried,** from another project that added the package:
- 60,000 random maps of up to eleven rules, most made by narrowing another, with up to five named wildcards. They had characters that share UTF-8 bytes, parts of devices' names, and rules that use up the letters for examples. On up to 650 paths for each, matches and translations agreed with regular expressions. The searches missed no overlap, tie or stray, though `strays` gave up on 129 maps at 20,000 tries. Shuffling the rules and swapping the sides changed no translation, nor the pairs that the searches found.
- Devices in each spelling, URLs, streams, doubled brackets, folders named like files, and a `max_tries` of 0 and 1.
- The first four rows of README.md's table of times, to Windows as well, 900 settled ties, and rules for npm, wheels and RPMs. None took over 3 s.
- Lists of a million paths that all clash, or that have 1,000 rules, a name of 5 MB, and paths built to make a matcher backtrack.

### Bug: some spellings of a device gain a final separator
The left is POSIX, the right is Windows, and each row is a map of one rule, going right.

| Rule | Path | Right answer | What it gave |
|-|-|-|-|
| `/dev/ttyS0` to `COM1:` | `/dev/ttyS0` | `COM1:` | `COM1:\` |
| `/dev/ttyS<n>` to `\\?\COM<n>` | `/dev/ttyS10` | `\\?\COM10` | `\\?\COM10\` |

- **Why:** NOTES.md says that a root gains a separator, and a device doesn't. README.md lets a pattern spell a device out. `NUL` and `\\.\COM10` are written as they should be.
- **What it did:** `explain`, strict mode and lists all give the last column, and `strays` is empty. Those come back as folders, `/dev/ttyS0/` and `/dev/ttyS10/`, which don't open the device. `NUL:`, `CON:`, `LPT1:`, `\\?\NUL` and `\\?\PhysicalDrive0` gain a separator too.

### For the owner to decide
Each of these follows README.md, but could hurt a user. I saw the package give each answer, but had no Windows machine.
1. **A piece can lead out of a URL's folder.** README.md shows URLs as patterns, but doesn't say that nothing is escaped or unescaped. With `/app/` to `file:///srv/app/`, strict mode and lists accept `/app/%2e%2e/%2e%2e/etc/passwd`, and its URL decodes to `/etc/passwd`. Going left, `file:///srv/app/my%20file.js` gives `/app/my%20file.js`, so a debugger wouldn't find `my file.js`.
2. **A rule for files also renames a folder, but not what's in it.** With README.md's first two rules, a list going left accepts `/app/dist/chart.js/` as `src/chart.ts/`, its `a.png` as `src/dist/chart.js/a.png`, and its `b.js` as `src/chart.js/b.ts`. So a sync tool makes an empty folder `chart.ts`. No pattern can ask for files alone.
3. **A long list takes over a minute with many rules.** With `/home/me/work/pK/src/` to `D:\out\pK\src\`, a million paths take 3 s with one rule, and 74 s with 1,000. The ticket for lists asked for seconds, but gave no number of rules.
4. **Four plain folder rules can make `strays` give up,** and then it shows no stray at all. They are `/mnt/` to `\\wsl$\U\mnt\`, both `/mnt/c/` and `/mnt/C/` to `C:\`, and `/work/` to `\\wsl$\U\mnt\c\Users\alice\Documents\work\`. It fails with `TooComplex` after 3 s. README.md names this gap.
5. **A settled overlap's example may still tie.** With `src/`, `<d...>/<n>.ts` and `src/<d...>/<n>.<e>`, the first two "both match src/x.ts, and another rule settles it". But the last two tie on that path. That tie is listed too, so only the wording misleads.
6. **A file's name can become a drive.** With `meta/<d...>/<f>` to the stream `<d...>\<f>:meta`, strict mode and lists accept `meta/c` as `c:meta`, which Windows reads as a file on drive C.
