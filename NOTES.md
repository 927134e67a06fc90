# Notes

## Rules that must always hold
1. A listing gives back exactly the bytes that were typed.
2. No folder holds two names that are equal under its own rules.
3. A name is found by every spelling that its folder's rules call equal, and by no other. Under Turkish rules, I goes with ı and İ goes with i, and in an extension all four go together. So an extension in plain letters is found in any mix of cases, and `Ali.Sıra` and `Ali.Sira` can't share a folder.
4. A rule change that would merge names is refused, and every clashing group is reported. A preview reports the same groups.
5. A call that's refused changes nothing.
6. Comparing names allocates nothing.
7. Two names that matched in an earlier version still match, under the same rules and tables.
8. A volume gives memory back when most of its names are removed, even if they're spread over many folders.
9. Every volume has a seed from its caller, which affects only speed. The package uses no port.
10. A tree is switched whole or not at all, and no folder outside it changes.
11. Settling loses no entry, and renames just those that it reports, exactly as the plan said.
12. Following a folder's path leads to that folder.
13. The time and memory of a call on a tree grow in step with the number of names, however deep the tree or large a group.
14. A program that imports the package is proved and released with no extra step, whichever calls it uses.
15. When names are compared, a character counts as a "." if supplied tables call it equal to one, or make it from one and accents. So it can be the last ".", and start an extension.

## Other rules that a user would notice
### Folders and paths
- A listing is in the order that entries got their names, so a renamed entry moves to the end. Clashing groups are in the order of their first names.
- A folder that's moved keeps its rules and its id.
- Given a removed folder's id, `find` returns none, and the other calls fail with `:no_such_folder`.
- The limit on a name's size is for storing it. A longer spelling still finds it.
- In a path, extra slashes are passed over, and "." and ".." find nothing, even if supplied tables call some name equal to them.

### Trees
- Skipping the starting folder leaves an empty tree, and skipping any folder outside it has no effect.
- In tree order a folder comes first, and then each of its subfolders with all that's inside it, by the listing as it was before the call. A tree's clashes are reported in that order, and its renames in that order and then in the old listing order.
- A new name is the entry's own bytes with " (N)" put in. For a file, that goes before the last ".", unless there's none or it's the name's first byte. Otherwise, and always for a folder, it goes at the end. Only a "." that was typed as one counts here, whatever the tables say.
- N is the lowest whole number from 2 for which the new name is free. It's free if, under the new rules, it equals no name that its folder held before the call and none given there since. The old rules don't count.
- If a new name would be too long to store, the failure has the folder's id and the old name of the first such entry.

### Letters and accents
- A byte that isn't valid UTF-8 only matches itself.
- Case goes letter for letter, so ß matches ẞ but not ss.
- Only a mark that's in the tables counts as an accent. Any other is a character of its own.
- Accents of different classes, such as one above and one below, match in either order. Two of the same class don't.
- Turkish rules also ignore the combining dots on a letter that the tables make an i, İ, I or ı. On any of these, an accent of another class may come before or after the dots.
- Under Turkish rules, any accent above an I stands in place of its dot, so Î matches î, unlike in Unicode's caseless match. An accent below doesn't, so Į doesn't match į, even in an extension and however it's typed.

### Supplied tables
- Rows can't redefine ASCII, ı, İ or the combining dot above, or build more than three accents into one character. So a row that pairs I with ı, or İ with i, is refused.
- A case row may pair I with i, with or without an accent, but that doesn't change Turkish rules.
- A row may repeat what another says, but rows that contradict each other under English or Turkish rules are refused. So a row that pairs Ḧ with a plain h can't be added to the built-in ones.
