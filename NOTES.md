# Notes

## Open questions about the spec
None.

## Rules that must always hold
1. Applying the steps in order to my old list gives me my new one.
2. Every index is valid for the list as it stands when its step runs.
3. An item whose key is in both lists is never removed or inserted, and is updated only if it has changed. No step is repeated or undone by a later one.
4. No script that keeps those items, and moves one at a time, uses fewer moves. Identical lists need no steps, apart from the updates of rule 14.
5. Lists with a duplicate key are refused, and no others are, unless a key can't be ordered.
6. However many steps there are, I get just the list that running them one at a time gives, or the first one that doesn't fit is reported and my list is untouched.
7. Planning takes about n log n time, however the lists are arranged.
8. No lists or steps make the package panic, unless one of my own functions does.
9. Importing the package doesn't stop my program from proving, even if it says `must not panic` or `must terminate`.
10. For n items and s steps, applying takes about (n + s) log (n + s) time at most, whatever the steps.
11. A short plan costs no more than making its edits on a List. With no steps, only updates, or only inserts and removals at the list's end, the time doesn't grow with the list's size, apart from the list's making room.
12. `apply` takes any type of item, including one that can't be copied or compared.
13. An item that my test calls unchanged stays the old item, even if it differs from the new one in a way that the test ignores.
14. An item that my test calls changed is updated, even if the two lists are identical.
15. Floats are keys, and a NaN is refused.
16. `apply` judges steps by their indexes alone, since it also serves lists that have no keys, such as widgets. Steps that were planned for another list are run if they fit.

## Other rules that a user would notice
- If both lists have bad keys, the old list's is reported. Within a list, the first NaN is reported before a duplicate, and of several duplicates, the least key's first two positions.
- `carry` is called once for each new or changed item, in the new list's order. If the lists are refused, neither it nor `has_changed` is called.
- Keys are the same if `==` says so, so 0.0 and -0.0 are duplicates.
- Where several sets of items could stay put, which one does is unspecified, but the same lists always give the same steps.
