# Notes

## Rules that must always hold
README.md defines a special name and a path's start, and gives the limits of these rules.

1. A folder pattern matches only whole folder names: "src" never captures "src2".
2. The most specific rule wins, whatever order I wrote the rules in. If none is the most specific, I'm told of the tie, and nothing is guessed.
3. In strict mode, my path is translated only if it translates back to itself, so two different paths never get the same translation.
4. What a wildcard captured arrives unchanged, and can't take the path out of the folder that the rule names.
5. No wildcard carries a special name to or from a Windows side or a URL, in any mode. That check stops no path unless it or its translation has such a name.
6. If my rules overlap, tie or send a path astray, the search tells me, or says that it gave up. Every example is real: both rules match an overlap's example, and a stray path does go astray.
7. If I write a list's accepted paths, in any order, none overwrites anything but its own copy, or finds a file where it needs a folder, or the reverse. Each, as the disk then spells it, translates back to itself.
8. Every clash that I'm shown is real, with the other that it names. The order of either list never changes which paths are accepted, or the kind of any clash.
9. My path is only cleaned if I asked for that, and no rule matches it as I gave it. One that a rule matches keeps its answer, even a refusal.
10. Cleaning never moves a path to another root, host, drive or share: its start is never changed, lost or gained.

## Other rules that a user would notice
### Patterns
- A wildcard's name is made of ASCII letters, digits and `_`.
- Two wildcards of one kind can't be side by side, as in `<a><b>` or `<a...>/<b...>`. Nor can a folder pattern end in `<a...>/`.
- No wildcard captures or writes a zero byte. On Windows, nor does it a control character, any of `:*?"<>|`, or a name made only of dots and spaces, even after `\\?\`.
- Rules tie even if they'd give the same answer, and a map that has ties can still be made and used.

### Paths
- A root is always written with a final separator, so `/mnt/c` becomes `c:\` or `\\?\c:\`. A share or a device, such as `\\nas\code`, `\\.\C:`, `COM1:` or `\\?\COM10`, doesn't gain one. A bare `C:` is the drive's root, so strict mode accepts it, though it comes back as `C:\`.
- The empty path has no names. It's what `src` becomes under the rule `src/<rest...>` to `<rest...>`.

### Cleaning
- When a Windows path is cleaned, `C:a\\` and `ab:\\` keep both separators, since neither is a drive. A share's two names are taken as they come, even if one is empty, `.` or `..`, and a host may be `.` or `..` too. A start takes in just one more drive, so `/C:/D:/../a` becomes `/C:/a`.
- A `./` isn't put back if an empty name comes before it, as in `webpack://shop//./a.js`, or if the path is left alone, as `./a:b//c` is.

### The searches
- `strays` leaves out paths that are refused on the way out, since those go nowhere. One example serves for a whole tie.
- From POSIX to Windows, `strays` also tries an example's letters in upper and lower case, and each mix that another rule takes counts toward `max_tries`.
- A rule that shares no path with another, on either side, doesn't add to the tries that the other needs.
- Examples use characters that no rule has, so with many rules they may have digits, Greek or Chinese in them.
