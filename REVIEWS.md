# Reviews

## 2027-01-07, of 034ef03
No bug found.

### For the owner to decide
The program follows its written rules in each of these, but a user could be hurt. A letter is a key.

1. **The row in use can still be moved, with no sign of it.** This is the open question in NOTES.md. The ticket says that the plan should "leave that item alone", and the fewest moves win instead.
   - "Move to top": from [A, B, C] to [C, A, B], naming C gives move(2, 0), so C loses its focus.
   - It also happens to a row that nobody touched. From [A, B, X, C, D] to [C, D, X, A, B], naming X gives move(3, 0), move(4, 1), move(4, 2). The last is of X, which starts and ends at index 2. Leaving it alone takes one more move.
2. **A patch that's late or lost fits without a clash, and the lists then differ.** One patch takes [1] to [1, 2], and the next takes that back to [1]. If the first is sent again after the second, or they arrive the other way round, the list ends as [1, 2]. If the second is lost, a later patch from [1] to [1, 3] gives [1, 3, 2]. Rule 24 only covers a repeat on the list that the patch has just made.
3. **An update overwrites a local change that `has_changed` ignores.** With a test that compares titles, a patch retitles a song that had 1 play. On a list where it now has 50, the patch fits with no clash, and sets the plays back to 1.
4. **A NaN in an item's contents stops every patch that's made while it's there, if the test is `!=`.** With items 1 (holding a NaN) and 2, a patch that adds item 3 is refused by the very list that it was made from: "item 1 has changed". Rule 23 leaves this case out.
5. **Steps for another list run if they fit** (rule 16). The steps from [1, 2, 3] to [2, 3], applied twice to [7, 8, 9], leave [9].

### What I tried
All from separate projects that import the package.
- 20,000 random pairs of lists for each of 18 types of key, with a key named and a test that ignores some changes. The keys included the extreme integers, infinities, -0.0, odd text, tuples, lists, records and decimals. The final list, the number of moves and whether the named item moved all matched a quadratic model. Each patch gave the plan's steps on its own list, and where it fitted a shuffled one, it fitted again with no steps.
- Naming a key as a literal, as a borrow from the list that's then edited, and as a number outside the key's range.
- JSON with infinite keys, optional items, the keys "front" and "after", missing and repeated fields, a ring, and negative or huge indexes. Each was read back or refused, and a refusal left the list alone.
- A million numbers in five arrangements, naming the first, middle, last and an absent key: planning took under 0.5 s, and applying about 1 s at most. A million equal keys were refused in 8 ms. The slowest case was making and fitting a shuffle of a million long text keys, at 17 s.
- From 15 to 1,000 moves against the same edits on a List, on each side of the switch to the tree, and two million steps that use the list as a queue.
- A program that says `must not panic` and `must terminate`, with a record and borrowed text as keys, proves. The package's tests pass as JavaScript too.

### What README.md calls proved
The claims support each rule. These sentences promised more than that, and are corrected:
- It said that a claim on your own function gets you the proofs for your own types. That only proves what your claim needs. In a copy whose `plan` ignored `in_use` on lists of over 1,000 items, the claims of slow/relying_importer.sh still proved with a key named. The package's own proofs caught that slip.
- It said that a patch that has been applied fits again with no steps. That's proved only if the list hasn't changed since (2 above).
- It said that the item in use is never moved when two neighbors swap. That needs the swap to be the only change of order: from [A, B, C, D, E] to [C, D, E, B, A], naming B moves B. NOTES.md's open question has the same wording, which I left.

## 2027-01-07, of e16de99
Two bugs. Both break rule 9, that importing the package doesn't stop a program from proving, even if it says `must not panic` or `must terminate`. I saw no wrong list, and no panic.

To see either, make a project with `stet new app tool empty`, add the package as `lists/reconcile`, and put the program in src/main.stet.

### Bug 1: a strict program can't apply steps to items that have a cleanup
```stet
must not panic
must terminate

import lists/reconcile

unique type Widget { id: Int } cleanup release(id)

fn release(id: Int) { Log.line("released {id}") }

fn main() {
  var widgets = List<Widget>()
  reconcile.apply(edit widgets, [:insert(0, Widget { id: 1 })]) catch _ { return }
}
```
**The right answer:** it proves, by rule 9, and by rule 12, that `apply` takes any type of item. A widget that gives something back when it's dropped is what an interface toolkit would have. The ticket on applying quickly also said that such a program must still be able to use the package, and this one proves against 900ab40, from before that work.

**What happened:** `stet prove` ends with NOT READY in seconds, and `stet release` builds nothing. Each `must` line fails by itself:
- `must not panic`: "This calls a library's code that recurses with no proved limit on its depth, so it may run out of stack", at `main`. A `List<io.File>` gets this too.
- `must terminate`: "Can't prove that this loop ends. This is in package `lists/reconcile`. Its author needs to fix it", at src/tree.stet:91 and 112.

It proves without `cleanup release(id)`. With the cleanup, it proves if the four kinds of step are run by hand on the List, or if it only calls `plan_with` to make the widgets.

### Bug 2: a program that says `must not panic` can't use a list as a key
```stet
must not panic

import lists/reconcile

fn main() {
  keys: List<List<Int>> = [[1], [1, 2]]
  _ = reconcile.plan(keys, keys, key => key, (_, _) => false) catch _ { return }
}
```
**The right answer:** it proves, by rule 9. README.md says that a key is anything that `<` orders, lists among them, and that your program can say `must not panic`. A row's path in an outline is such a key.

**What happened:** `stet prove --thorough` ends with "NOT READY: it compiles, but 3 claims aren't proved", at src/matching.stet:72, 73 and 82, and says that `plan` may panic. `stet release` builds nothing. That took 51 s on an idle machine.
- Keys of `List<Text>` and `[Int; 2]` fail in the same way. `List<u8>` and `[u8; 16]` prove.
- A program with `List<Int>` keys that also uses patches fails at src/fitting.stet:157 and 158 as well.
- With no `must` line, it can't prove its own claim that planning and applying give the new list, which README.md offers under "Where the proofs stop". The same three claims fail.

It proves with Int keys, with no `must` line or claim, or with only `must terminate` or `must only panic explicitly`. A program that sorts these keys itself can say `must not panic`.

### For the owner to decide
These are new since the last review. A letter is a key.

1. **A patch can silently undo a move that was made at the device, even of a song that the sender didn't touch.** "Move down" on B takes [A, B, C, D] to [A, C, B, D], which is recorded as a move of C. On [A, B, D, C], where someone has moved C to the end, it gives [A, C, B, D] with no clash. On [A, B, D], it's refused because C is gone. Patches don't take `in_use`, so the sender can't say which song was moved.
2. **Two devices that exchange patches can differ for good, though each fits every patch once.** Both have [A]. One adds X and the other adds Y. They end with [A, Y, X] and [A, X, Y], and no clash. README.md's advice to number the patches needs one order for both devices' edits.
3. **With a test that ignores small differences, a device that nobody edited can get a clash.** The test says changed if two values are more than 5 apart. The sender's item goes from 0 to 4 to 8, and is then removed, with a patch for each change. The device still has 0, so it refuses the removal: "item 1 has changed".
4. **Two sentences on cost are a little too strong.**
   - Rule 11 says that a short plan costs no more than on a List. On a million `u8`s, 65 moves near the front took 16 ms, against 4 ms. Ints and songs kept the rule.
   - README.md says that the tree needs memory in proportion to the list, but it grows with the steps too. Ten million of move(0, 9999) on 10,000 numbers peaked at 395 MB, against 162 MB for as many updates.

### What I tried
All from separate projects that import the package.
- Programs that say `must not panic` and `must terminate`, and plan, apply, make and fit. They prove with keys of Uuid, u32, Text, `List<u8>`, a ranged Int, and tuples that hold floats, a Moment, a Char and a Bool. Each took 4 to 7 minutes. Applying also proves for items that hold a Map, contain themselves, or can't be copied.
- The package as it was before keys could be named (3c1f456), in the same program. On 200,000 random pairs of lists, naming no key or any unshared one gave the same steps. A million shuffled items took about as long, and `plan` can still be passed as a function of four arguments.
- 20,000 widgets with cleanups, through the tree, in a release with no `must` line. Each widget was cleaned up once, and the replaced and removed ones during `apply`. A refusal cleaned up only the steps' widgets.
- Items of no size and of 64 KB, keys in a Box or a Frozen, and naming a text that the key's type rules out.
- Patches and steps through JSON and back, with 13 types of item, such as bytes, variants, i128, the greatest u64, tiny floats, Moments and records with defaults.
- A million items in JavaScript and WebAssembly builds, and a patch of 200,000 with emoji in the keys. The lists were right. On a busy machine, planning and applying a shuffle took 32 s and 5 s.
