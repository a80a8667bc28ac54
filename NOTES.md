# Notes

## Open questions about the spec
- **What does "yields the new one" mean for an item that the user's test calls unchanged?** We trust the test. The old item is kept as it is, even if it differs from the new one in a way that the test ignores.
- **Is a float an orderable key?** Yes, apart from NaN. A key that isn't equal to itself can't be matched or sorted, so it's refused.
- **Does "about n log n" cover applying?** We read it as planning only. Applying a step costs what that edit costs on a List, so a shuffle of a million items is planned in under a second, and takes six minutes to apply. The alternative is an `apply` that works out every item's final place first. It would be much longer, need a new proof, and still need today's way for short plans.
- **Do identical lists need no steps even if the user's test says that an item changed?** We trust the test. With `a != b`, an item that holds a NaN is updated by every plan. The alternative is to skip items that are the same bit for bit, which would also skip an update that a user forces on purpose.
- **Should `apply` refuse steps that were planned for another list?** It only does if an index doesn't fit. The steps from [1, 2, 3] to [2, 3] turn [7, 8, 9] into [8, 9], with no warning, and so a device that gets a message twice can lose an item. The alternative is for a plan to carry the old list's size or keys, which changes what's sent.

## Rules that must always hold
1. Applying the steps in order to my old list gives me my new one.
2. Every index is valid for the list as it stands when its step runs.
3. An item whose key is in both lists is never removed or inserted, and is updated only if it has changed. No step is repeated or undone by a later one.
4. No script that keeps those items, and moves one at a time, uses fewer moves. Identical lists need no steps.
5. Lists with a duplicate key are refused, and no others are, unless a key can't be ordered.
6. Steps that don't fit my list are refused, and leave it as it was.
7. Planning takes about n log n time, however the lists are arranged.
8. No lists or steps make the package panic, unless one of my own functions does.
9. Importing the package doesn't stop my program from proving, even if it says `must not panic` or `must terminate`.

## Other rules that a user would notice
- If both lists have bad keys, the old list's is reported. Within a list, the first NaN is reported before a duplicate, and of several duplicates, the least key's first two positions.
- `carry` is called once for each new or changed item, in the new list's order. If the lists are refused, neither it nor `has_changed` is called.
- Keys are the same if `==` says so, so 0.0 and -0.0 are duplicates.
- Where several sets of items could stay put, which one does is unspecified, but the same lists always give the same steps.
