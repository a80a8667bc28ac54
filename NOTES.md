# Notes

## Open questions about the spec
None.

## Rules that must always hold
1. Applying the steps in order to my old list gives me my new one.
2. Every index is valid for the list as it stands when its step runs.
3. An item whose key is in both lists is never removed or inserted, and is updated only if it has changed. No step is repeated or undone by a later one.
4. No script that keeps those items, and moves one at a time, uses fewer moves. Identical lists need no steps, apart from the updates of rule 14.
5. Lists with a duplicate key are refused, and no others are, unless a key can't be ordered.
6. However many steps there are, I get just the list that running them one at a time gives, or the first one that doesn't fit is reported and my list is untouched.
7. Planning takes about n log n time, however the lists are arranged, and whether or not I name a key.
8. No lists, steps or patches, even damaged ones, make the package panic, unless one of my own functions does.
9. Importing the package doesn't stop my program from proving, even if it says `must not panic` and `must terminate`, its items have a cleanup, or its keys are lists. README.md names the types that still can't serve such a program.
10. For n items and s steps, applying takes about (n + s) log (n + s) time at most, whatever the steps.
11. A short plan, of up to 64 steps, costs no more than making its edits on a List. With no steps, only updates, or only inserts and removals at the list's end, the time doesn't grow with the list's size, apart from the list's making room.
12. `apply` takes any type of item that can be dropped, including one that can't be copied or compared.
13. An item that my test calls unchanged stays the old item, even if it differs from the new one in a way that the test ignores.
14. An item that my test calls changed is updated, even if the two lists are identical.
15. Floats are keys, and a NaN is refused.
16. `apply` judges steps by their indexes alone, since it also serves lists that have no keys, such as widgets. Steps that were planned for another list are run if they fit.
17. A patch records just the plan's edits: each removed item, each updated item as it was and as it becomes, and each placed item, which is an inserted item or a moved one's key. A place is straight after the preceding key of the new list, or the front. Making a patch refuses bad keys as planning does.
18. A patch travels as JSON, as steps do. Its size grows with its edits, and not with the list.
19. Fitting a patch to my list gives steps with this effect:
    - A removed item goes, if it's there. If test(recorded, found) says changed, that's a "changed" clash.
    - An updated item stays as found if test(found, new) says unchanged. Otherwise it's a "changed" clash if test(recorded old, found) says changed, and else it becomes the new item.
    - An inserted item is added. If its key is there already, the found item is kept and takes the place, unless test(found, inserted) says changed, which is a "changed" clash.
    - An updated or moved item that's absent is a "gone" clash.
    - Each placed item ends up in its place, wherever the item that it follows ends up. If that item is neither in my list nor inserted by the patch, that's a "no place" clash.
    - Items that aren't placed keep their order among themselves.
20. Those steps keep every rule of a plan from my list to that result, including their order and the fewest moves.
21. Fitting fails with the first of these that holds. My program can tell them apart, and each prints readably.
    - The patch is damaged, whatever the list. It has a NaN key, edits a key twice (other than by one move and one update), changes a key by an update, gives two items one place, places an item after a removed one, or has places that form a ring.
    - My list has a duplicate or NaN key, reported as planning reports an old list's.
    - There are clashes. I get them all, in key order, each with the edited item's key and the reason. A key has one at most, and "gone" or "changed" comes before "no place".
22. Making and fitting take about n log n time, where n counts the items and the edits.
23. On the list that it was made from, a patch gives just the plan's steps, so long as my test never calls an item changed from itself.
24. With such a test, once I've applied a patch's steps, fitting it again succeeds with no steps.
25. No patch leaves my list with a duplicate key, or loses or alters an item that it doesn't remove or update.
26. When I plan, I may name the key of the one item that's in use. That item isn't moved, unless every script that leaves it alone breaks rule 4. Its index may shift, and it's updated if it has changed. The plan keeps every other rule.
27. With no key named, or one that isn't in both lists, such as a NaN, I get just the steps that I got before keys could be named, and naming none costs no time. That's the plan that the rules on patches mean.
28. The key that I name makes no difference to the list that I end up with.
29. Applying cleans up each removed or replaced item just once, and no item that stays. A refusal cleans up only the steps' items.

## Other rules that a user would notice
- If both lists have bad keys, the old list's is reported. Within a list, the first NaN is reported before a duplicate, and of several duplicates, the least key's first two positions.
- `carry` is called once for each new or changed item, in the new list's order. If the lists are refused, neither it nor `has_changed` is called.
- Keys are the same if `==` says so, so 0.0 and -0.0 are duplicates, and naming either names the other.
- Where several sets of items could stay put, and no key is named, the set is chosen from the back of the new list, taking each item as late as it can be.
- Naming a key changes the steps only if that saves its item from being moved.
- A patch with several kinds of damage is refused for the first in rule 21's order.
- The order of the entries in a patch makes no difference to fitting it.
- If my test calls a kept item changed from itself, fitting updates it with itself, even if the patch doesn't name it, by rules 14 and 20.
- Fitting may call `key` and `has_changed` more than once for an item.
