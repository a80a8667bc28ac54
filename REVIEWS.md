# Reviews

## 2027-01-07, of 034ef03
No bug found.

### For the owner to decide
The program follows its written rules in each of these, but a user could be hurt. A letter is a key.

1. **The row in use can still be moved, with no sign of it.** This is the open question in NOTES.md. The ticket says that the plan should "leave that item alone", and the fewest moves win instead.
   - "Move to top": from [A, B, C] to [C, A, B], naming C gives move(2, 0), so C loses its focus.
   - It also happens to a row that nobody touched. From [A, B, X, C, D] to [C, D, X, A, B], naming X gives move(3, 0), move(4, 1), move(4, 2). The last is of X, which starts and ends at index 2. Leaving it alone takes one more move.
2. **A patch that's late or lost fits without a clash, and the lists then differ.** One patch takes [1] to [1, 2], and the next takes that back to [1]. If the first is sent again after the second, or they arrive the other way round, the list ends as [1, 2]. If the second is lost, a later patch from [1] to [1, 3] gives [1, 3, 2]. Rule 24 only covers a repeat on the list that the patch has just made.
3. **An update overwrites a local change that `has_changed` ignores.** With a test that compares titles, a patch retitles a song that had 1 play. On a list where it now has 50, the patch fits with no clash, and sets the plays back to 1.
4. **A NaN in an item's contents stops every patch that's made while it's there, if the test is `!=`.** With items 1 (holding a NaN) and 2, a patch that adds item 3 is refused by the very list that it was made from: "item 1 has changed". Rule 23 leaves this case out.
5. **Steps for another list run if they fit** (rule 16). The steps from [1, 2, 3] to [2, 3], applied twice to [7, 8, 9], leave [9].

### What I tried
All from separate projects that import the package.
- 20,000 random pairs of lists for each of 18 types of key, with a key named and a test that ignores some changes. The keys included the extreme integers, infinities, -0.0, odd text, tuples, lists, records and decimals. The final list, the number of moves and whether the named item moved all matched a quadratic model. Each patch gave the plan's steps on its own list, and where it fitted a shuffled one, it fitted again with no steps.
- Naming a key as a literal, as a borrow from the list that's then edited, and as a number outside the key's range.
- JSON with infinite keys, optional items, the keys "front" and "after", missing and repeated fields, a ring, and negative or huge indexes. Each was read back or refused, and a refusal left the list alone.
- A million numbers in five arrangements, naming the first, middle, last and an absent key: planning took under 0.5 s, and applying about 1 s at most. A million equal keys were refused in 8 ms. The slowest case was making and fitting a shuffle of a million long text keys, at 17 s.
- From 15 to 1,000 moves against the same edits on a List, on each side of the switch to the tree, and two million steps that use the list as a queue.
- A program that says `must not panic` and `must terminate`, with a record and borrowed text as keys, proves. The package's tests pass as JavaScript too.

### What README.md calls proved
The claims support each rule. These sentences promised more than that, and are corrected:
- It said that a claim on your own function gets you the proofs for your own types. That only proves what your claim needs. In a copy whose `plan` ignored `in_use` on lists of over 1,000 items, the claims of slow/relying_importer.sh still proved with a key named. The package's own proofs caught that slip.
- It said that a patch that has been applied fits again with no steps. That's proved only if the list hasn't changed since (2 above).
- It said that the item in use is never moved when two neighbors swap. That needs the swap to be the only change of order: from [A, B, C, D, E] to [C, D, E, B, A], naming B moves B. NOTES.md's open question has the same wording, which I left.
