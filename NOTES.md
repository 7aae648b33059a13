# Notes

## Open questions about the spec
- **What does "most specific" mean?** Here one pattern is more specific than another if the other matches all of its paths, and more. So `src/` and `<dirs...>/<name>.ts` tie on `src/a.ts`. A score, such as the count of literal characters, would pick one, but by a guess that the user wouldn't see.
- **What is a "folder pattern"?** Here it's a pattern that ends in a separator, such as `src/`. It matches that folder and everything in it. Without the separator, `src` matches that one path.
- **When is a path "itself"?** Here, when it has the same names. A final separator doesn't count, and on Windows nor do the kind of slash and the case of ASCII letters. So strict mode lets `a.c` and `A.c` both go to Windows, since each comes back, although they're one file there.

## Rules that must always hold
1. A folder pattern matches only whole folder names: "src" never captures "src2".
2. The most specific rule wins, whatever order I wrote the rules in. If none is the most specific, I'm told of the tie, and nothing is guessed.
3. In strict mode, my path is translated only if it translates back to itself, so two different paths never get the same translation.
4. What a wildcard captured arrives unchanged, and can't take the path out of the folder that the rule names.
5. Every example that I'm shown is real: both rules match an overlap's example, and a stray path does go astray.
6. If my rules overlap, tie or send a path astray, the search tells me, or says that it gave up.
