# Notes

## Open questions about the spec
- **Who supplies the tables?** SPEC.md says "small supplied tables", and none came with it. The package supplies a set, and a program can supply its own instead.
- **Are accents ignored?** No. In Turkish, ş and s are different letters. The accent table only makes a letter equal to the same letter typed with a combining accent.
- **Is Î the capital of î in Turkish?** Yes, so MİLLÎ matches millî. Unicode's caseless match would split Î into a dotless I and an accent, and keep the two words apart. Here any accent above an I stands in place of its dot.

## Rules that must always hold
1. A listing gives back exactly the bytes that were typed.
2. No folder holds two names that are equal under its own rules.
3. A name is found by every spelling that its folder's rules call equal, and by no other. In Turkish, I goes with ı and İ goes with i.
4. A rule change that would merge names is refused, and every clashing group is reported. A preview reports the same groups.
5. A call that's refused changes nothing.
6. Comparing names allocates nothing.
