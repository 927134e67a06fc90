# Notes

## Open questions about the spec
- **Who supplies the tables?** SPEC.md says "small supplied tables", and none came with it. The package supplies a set, and a program can supply its own instead.
- **Are accents ignored?** No. In Turkish, ş and s are different letters. The accent table only makes a letter equal to the same letter typed with a combining accent.
- **Is Î the capital of î in Turkish?** Yes, so MİLLÎ matches millî. Unicode's caseless match would split Î into a dotless I and an accent, and keep the two words apart. Here any accent above an I stands in place of its dot.
- **Should a volume need a seed?** It defaults to 0, and then anyone can work out names that share a hash, so the time to add them grows with the square of their number: 20,000 take about 3 s, against 3 ms with another seed. The package could require a seed, which every caller would have to add, or draw one itself, which would make it use the Random port.
- **Should a folder's id be refused by another volume?** It isn't. It leads to whichever folder has that number there, with no error. To refuse it, each volume would need an identity, from its caller or from the Random port.
- **Should i with a combining dot match i in Turkish?** It doesn't, so the name that English software makes by lowering İZMİR doesn't find İZMİR. Dropping that dot would join the two, and would merge names that a Turkish folder keeps apart today.

## Rules that must always hold
1. A listing gives back exactly the bytes that were typed.
2. No folder holds two names that are equal under its own rules.
3. A name is found by every spelling that its folder's rules call equal, and by no other. In Turkish, I goes with ı and İ goes with i.
4. A rule change that would merge names is refused, and every clashing group is reported. A preview reports the same groups.
5. A call that's refused changes nothing.
6. Comparing names allocates nothing.

## Other rules that a user would notice
- A listing is in the order that entries got their names, so a renamed entry moves to the end. Clashing groups, and the names in each, are in listing order.
- A rule change covers one folder, and not the folders inside it. A folder that's moved keeps its rules and its id.
- A removed folder's id is never used again. `find` returns none for it, and the other calls fail with `:no_such_folder`.
- A byte that isn't valid UTF-8 is kept, and only matches itself.
- Case goes letter for letter, so ß matches ẞ but not ss.
- Only a mark that's in the tables counts as an accent. Any other is a character of its own.
- Accents of different classes, such as one above and one below, match in either order. Two of the same class don't.
- Under English rules, İ matches i with a combining dot, as in Unicode. Under Turkish rules, İ, i, and I or ı with a combining dot all match, but i with a combining dot is another name.
- An accent below an I doesn't stand in for its dot, so under Turkish rules Į doesn't match į.
- The limit on a name's size is for storing it. A longer spelling still finds it.
- In a path, extra slashes are passed over, and "." and ".." find nothing, even if supplied tables call some name equal to them.
- Supplied tables can't redefine ASCII, ı, İ or the combining dot above, or build more than three accents into one character. Rows that contradict each other, under English or Turkish rules, are refused.
- A case row may pair I with i, with or without an accent, but that doesn't change Turkish rules. A row that pairs I with ı, or İ with i, is refused, since it would redefine them for English.
