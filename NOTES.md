# Notes

## Open questions about the spec
None.

## Rules that must always hold
1. A listing gives back exactly the bytes that were typed.
2. No folder holds two names that are equal under its own rules.
3. A name is found by every spelling that its folder's rules call equal, and by no other. In Turkish, I goes with ı and İ goes with i, and in an extension all four go together.
4. A rule change that would merge names is refused, and every clashing group is reported. A preview reports the same groups.
5. A call that's refused changes nothing.
6. Comparing names allocates nothing.
7. Two names that matched in an earlier version still match, under the same rules and tables.
8. A volume gives memory back when most of its names are removed, even if they're spread over many folders.
9. Every volume has a seed from its caller, which affects only speed. The package uses no port.
10. A tree is switched whole or not at all, and no folder outside it changes.
11. Settling loses no entry, and renames just those that it reports, exactly as the plan said.
12. Following a folder's path leads to that folder.
13. The time and memory of a call on a tree grow in step with the number of names, however deep the tree or large a group.
14. Under Turkish rules, a name whose extension is in plain letters is found with that extension in any mix of cases.
15. A program that imports the package is proved and released with no extra step, whichever calls it uses.
16. Under Turkish rules, ı matches i in an extension, so `Ali.Sıra` and `Ali.Sira` can't share a folder.
17. When names are compared, a character that supplied tables call equal to "." starts an extension, and can be the last ".".

## Other rules that a user would notice
- A listing is in the order that entries got their names, so a renamed entry moves to the end. Clashing groups, and the names in each, are in listing order.
- `set_rules` covers one folder, and not the folders inside it. A folder that's moved keeps its rules and its id.
- A removed folder's id is never used again. `find` returns none for it, and the other calls fail with `:no_such_folder`.
- A skipped folder's own name belongs to its parent, so it can still clash and be renamed.
- Skipping the starting folder leaves an empty tree. Skipping a folder outside it, even one above it, has no effect. If either kind has been removed, the call fails with `:no_such_folder`.
- In tree order a folder comes first, and then each of its subfolders with all that's inside it, by the listing as it was before the call. A tree's clashes are reported in that order, and its renames in that order and then in the old listing order.
- A new name is the entry's own bytes with " (N)" put in. For a file, that goes before the last ".", unless there's none or it's the name's first byte. Otherwise, and always for a folder, it goes at the end. Here, a character that supplied tables call equal to "." doesn't count as one.
- N is the lowest whole number from 2 for which the new name is free. It's free if, under the new rules, it equals no name that its folder held before the call and none given there since. The old rules don't count.
- If a new name would be too long to store, the whole call is refused, with the folder's id and the old name of the first such entry.
- A byte that isn't valid UTF-8 is kept, and only matches itself.
- Case goes letter for letter, so ß matches ẞ but not ss.
- Only a mark that's in the tables counts as an accent. Any other is a character of its own.
- Accents of different classes, such as one above and one below, match in either order. Two of the same class don't.
- Under English rules, İ matches i with one combining dot, as in Unicode, and every dot counts.
- Under Turkish rules, any number of combining dots above on an i, İ, I or ı count for nothing, except that they make an I or ı dotted. So do those on a letter that the tables make one of the four. An accent of another class may come before or after the dots.
- No other accent is ignored. A dot after another accent above is still an accent, and so is a dot on any other letter.
- Under Turkish rules, any accent above an I stands in place of its dot, so Î matches î, unlike in Unicode's caseless match.
- An accent below an I doesn't stand in for its dot, so under Turkish rules Į doesn't match į. That holds in an extension too, since an I with an accent isn't a plain one, however it's typed.
- When names are compared, a letter that supplied tables make from "." and accents counts as a "." too.
- The limit on a name's size is for storing it. A longer spelling still finds it.
- In a path, extra slashes are passed over, and "." and ".." find nothing, even if supplied tables call some name equal to them.
- Supplied tables can't redefine ASCII, ı, İ or the combining dot above, or build more than three accents into one character. Rows that contradict each other, under English or Turkish rules, are refused.
- A row may repeat what another says, so a program may still add its own rows for Ḧ, ḧ, Ẍ and ẍ to the built-in ones. One that gives them another meaning, such as Ḧ for a plain h, is refused.
- A case row may pair I with i, with or without an accent, but that doesn't change Turkish rules. A row that pairs I with ı, or İ with i, is refused, since it would redefine them for English.
