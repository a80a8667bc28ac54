# Notes

## Open questions about the spec
None.

## Rules that must always hold

### Planning
1. Applying a plan to my old list gives me my new one, whichever key I name, except that an item which my test calls unchanged stays the old item.
2. Every index is valid for the list as it stands when its step runs.
3. An item whose key is in both lists is never removed or inserted, and is updated exactly when my test calls it changed. No step is repeated or undone by a later one.
4. No script that keeps those items, and moves one at a time, uses fewer moves. Identical lists need no steps, apart from updates of items that my test calls changed from themselves.
5. Lists are refused exactly when one has a duplicate key, or a key that is or holds a NaN. Other floats are keys.
6. I may name the key of the one item that's in use. That item isn't moved, unless every script that leaves it alone breaks rule 4. Its index may shift, and the plan keeps every other rule.
7. With no key named, the items that stay put are always the same ones: where several sets could, the set is chosen from the back of the new list, taking each item as late as it can be. Naming a key changes the steps only if that saves its item from being moved, so a NaN or a key that isn't in both lists changes nothing.

### Applying
8. However many steps there are, I get just the list that running them one at a time gives, or the first one that doesn't fit is reported and my list is untouched. Only their indexes decide whether they fit, since a list of widgets has no keys.
9. `apply` takes any type of item that can be dropped, including one that can't be copied or compared. It cleans up each removed or replaced item just once, and no item that stays. A refusal cleans up only the steps' items.

### Patches
Here a plan is one with no key named.

10. A patch records just the plan's edits: each removed item, each updated item as it was and as it becomes, and each placed item, which is an inserted item or a moved one's key. A place is straight after the preceding key of the new list, or the front. Making a patch refuses bad keys as planning does.
11. A patch travels as JSON, as steps do. Its size grows with its edits, and not with the list.
12. Fitting a patch to my list gives steps that keep every rule of a plan, including their order and the fewest moves. They have this effect:
    - A removed item goes, if it's there. If test(recorded, found) says changed, that's a "changed" clash.
    - An updated item stays as found if test(found, new) says unchanged. Otherwise it's a "changed" clash if test(recorded old, found) says changed, and else it becomes the new item.
    - An inserted item is added. If its key is there already, the found item is kept and takes the place, unless test(found, inserted) says changed, which is a "changed" clash.
    - An updated or moved item that's absent is a "gone" clash.
    - Each placed item ends up in its place, wherever the item that it follows ends up. If that item is neither in my list nor inserted by the patch, that's a "no place" clash.
    - Items that aren't placed keep their order among themselves.
13. Fitting fails with the first of these that holds. My program can tell them apart, and each prints readably.
    - The patch is damaged, whatever the list. It has a NaN key, edits a key twice (other than by one move and one update), changes a key by an update, gives two items one place, places an item after a removed one, or has places that form a ring.
    - My list has a duplicate or NaN key, reported as planning reports an old list's.
    - There are clashes. I get them all, in key order, each with the edited item's key and the reason. A key has one at most, and "gone" or "changed" comes before "no place".
14. So long as my test never calls an item changed from itself, a patch gives just the plan's steps on the list that it was made from, and fits with no steps on a list that it has just made.
15. No patch leaves my list with a duplicate key, or loses or alters an item that it doesn't remove or update.

### Every call
16. A call takes about n log n time at most, where n counts the items and the steps or edits. That holds however they're arranged, and whether or not I name a key. Naming none costs no time.
17. Applying a short plan, of up to 64 steps, costs no more than making its edits on a List. With no steps, only updates, or only inserts and removals at the list's end, the time doesn't grow with the list's size, apart from the list's making room.
18. No lists, steps or patches, even damaged ones, make the package panic, unless one of my own functions does.
19. Importing the package doesn't stop my program from proving, even if it says `must not panic` and `must terminate`, its items have a cleanup, or its keys are lists. README.md names the types that still can't serve such a program.

## Other rules that a user would notice
- `carry` is called once for each new or changed item, in the new list's order. If the lists are refused, neither it nor `has_changed` is called.
- Keys are the same if `==` says so, so 0.0 and -0.0 are duplicates, and naming either names the other.
- A patch with several kinds of damage is refused for the first in rule 13's order.
- The order of the entries in a patch makes no difference to fitting it.
- If my test calls a kept item changed from itself, fitting updates it with itself, even if the patch doesn't name it, by rules 3 and 12.
- Fitting may call `key` and `has_changed` more than once for an item.
