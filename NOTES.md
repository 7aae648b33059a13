# Notes

## Open questions about the spec
- **What does "most specific" mean?** Here one pattern is more specific than another if the other matches all of its paths, and more. So `src/` and `<dirs...>/<name>.ts` tie on `src/a.ts`. A score, such as the count of literal characters, would pick one, but by a guess that the user wouldn't see.
- **What is a "folder pattern"?** Here it's a pattern that ends in a separator, such as `src/`. It matches that folder and everything in it. Without the separator, `src` matches that one path.
- **When is a path "itself"?** Here, when it has the same names. A final separator doesn't count, and on Windows nor do the kind of slash and the case of ASCII letters. So strict mode lets `a.c` and `A.c` both go to Windows, since each comes back, although they're one file there, and a sync tool could overwrite one with the other. Only the caller, who sees both paths, could tell.
- **Is a bare `C:` the drive's root?** Here it is, so strict mode accepts it, though it comes back as `C:\`. To Windows it's the drive's current folder. The alternative is to refuse it.
- **Should names that Windows reads specially be refused?** Here `NUL`, `CON`, `a.` and short names are names like any other, even in strict mode. So `in/NUL` becomes the device `out\NUL`, and the pattern `C:<name>` can write `C:..`, which is a parent folder. Rule 4 therefore holds of the text, and not always of what Windows opens. Refusing them would also refuse a real POSIX file such as `aux.c`.
- **Should there be a wildcard for a drive's letter?** Here `<drive>:\` takes any text and keeps its case, so `/mnt/wsl/a` becomes `wsl:\a`, and `C:\` becomes `/mnt/C/`. A rule for each drive avoids both.
- **How many rules may share one path?** The spec gives no sizes. The searches suit up to a few hundred, since their time grows with the cube of that number. More would need an index of the patterns.

## Rules that must always hold
1. A folder pattern matches only whole folder names: "src" never captures "src2".
2. The most specific rule wins, whatever order I wrote the rules in. If none is the most specific, I'm told of the tie, and nothing is guessed.
3. In strict mode, my path is translated only if it translates back to itself, so two different paths never get the same translation.
4. What a wildcard captured arrives unchanged, and can't take the path out of the folder that the rule names.
5. Every example that I'm shown is real: both rules match an overlap's example, and a stray path does go astray.
6. If my rules overlap, tie or send a path astray, the search tells me, or says that it gave up.

## Other rules that a user would notice
- A path's final separator is carried across. A root always gets one, so `/mnt/c` becomes `c:\` or `\\?\c:\`. A share or a device, such as `\\nas\code` or `\\.\C:`, doesn't.
- The empty path has no names. It's what `src` becomes under the rule `src/<rest...>` to `<rest...>`.
- Rules tie even if they'd give the same answer, and a map that has ties can still be made and used.
- Two wildcards of one kind can't be side by side, as in `<a><b>` or `<a...>/<b...>`. Nor can a folder pattern end in `<a...>/`.
- A wildcard's name is made of ASCII letters, digits and `_`.
- No wildcard captures or writes a zero byte. On Windows, nor does it a control character, any of `:*?"<>|`, or a name made only of dots and spaces.
- `strays` leaves out paths that are refused on the way out, since those go nowhere. It gives one example for each rule and each rule that gets in its way, and one example serves for a whole tie.
- From POSIX to Windows, `strays` also tries an example's letters in upper and lower case, and each spelling that another rule takes counts toward `max_tries`.
- A rule that shares no path with another, on either side, doesn't add to the tries that the other needs.
- Examples use characters that no rule has, so with many rules they may have digits, Greek or Chinese in them.
