# Reviews

## 2027-01-07, at 2a4b00b
**No bug found.**

### What was tried
All of it ran from a separate project that added the package with `stet add`.

- **2.8 million random calls,** checked against a new model with exact arithmetic. Every offset, size, list of changes and failure's message kept the rules, and two ids gave the same answers. The runs had capacities from 0 to 2^56, the largest and smallest Ints, many ties, and freed, foreign and repeated handles. They resized to the last block's end and a byte either side. Of their 38,000 trims, 5,700 were in heaps large enough to use the index.
- **Time, from 1,000 to a million blocks:** growing the region a block at a time, three million tied trims, refused changes of terms, resizes to 2^56 and back, and handles as a Map's keys. None took over half a second.
- **Memory, with 1 to 4,097 blocks,** as the region grew and the holes and tails passed through every magnitude. The records stayed under 60% of their limit.
- **README.md's three examples,** the demo and the benchmark. A caller could also prove, in its own code, that blocks don't overlap and that a refused `allocate` or a smaller region changes no block.

### Known gaps, for the owner to decide
None of these breaks a rule. The owner has already settled the first two, which are here for what they cost.

1. **Heaps with the same id take each other's handles.** Two heaps of 100 with id 1 each had a fixed 100. One's handle freed the other's fully marked block, and the next newcomer got its bytes.
2. **A trim can look at every block.** A full heap had 100,000 blocks, by turns (4,096, 28,672, 4,096, 3) and (4,096, 28,672, 6,144, 5). Allocating a fixed 6,144 100,000 times took 26 s. With only the first kind it took 0.01 s.
3. **One trim can take longer than README.md's "A trim, at worst",** which is an average of 9 ms at a million blocks. With a million of (8, 64, 8, 1), the first trim took 40 ms, and the first after every block had been marked took 67 ms. A player with that many blocks could drop a frame.
4. **The last block takes a larger region's bytes, whatever its value.** In a heap of 1,000, a block with (100, 2,000, 100, 1) took all that a resize to 1,500 added. A newcomer with (100, 500, 100, 99) then got just 100. That follows from rule 6 in NOTES.md, and README.md says how to avoid it, but the ticket doesn't mention it.

### What's called proved
Two slips were planted in a scratch copy, and all 246 claims still held with each. The committed code has neither.

- **A heap that runs out of handles at its 2^23rd allocation, and panics.** All 95 tests passed too. So it isn't proved that this takes 2^63 allocations. The committed heap made 100 million without trouble.
- **A `change_terms` that gives `BadRequest` for a valid newcomer that has no room.** Six tests caught it.
