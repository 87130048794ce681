# Reviews

## 2027-01-07, at 2a4b00b
**No bug found.**

### What was tried
All of it ran from a separate project that added the package with `stet add`.

- **2.8 million random calls,** checked against a new model with exact arithmetic. Every offset, size, list of changes and failure's message kept the rules, and two ids gave the same answers. The runs had capacities from 0 to 2^56, the largest and smallest Ints, many ties, and freed, foreign and repeated handles. They resized to the last block's end and a byte either side. Of their 38,000 trims, 5,700 were in heaps large enough to use the index.
- **Time, from 1,000 to a million blocks:** growing the region a block at a time, three million tied trims, refused changes of terms, resizes to 2^56 and back, and handles as a Map's keys. None took over half a second.
- **Memory, with 1 to 4,097 blocks,** as the region grew and the holes and tails passed through every magnitude. The records stayed under 60% of their limit.
- **README.md's three examples,** the demo and the benchmark. A caller could also prove, in its own code, that blocks don't overlap and that a refused `allocate` or a smaller region changes no block.

### Known gaps, for the owner to decide
None of these breaks a rule. The owner has already settled the first two, which are here for what they cost.

1. **Heaps with the same id take each other's handles.** Two heaps of 100 with id 1 each had a fixed 100. One's handle freed the other's fully marked block, and the next newcomer got its bytes.
2. **A trim can look at every block.** A full heap had 100,000 blocks, by turns (4,096, 28,672, 4,096, 3) and (4,096, 28,672, 6,144, 5). Allocating a fixed 6,144 100,000 times took 26 s. With only the first kind it took 0.01 s.
3. **One trim can take longer than README.md's "A trim, at worst",** which is an average of 9 ms at a million blocks. With a million of (8, 64, 8, 1), the first trim took 40 ms, and the first after every block had been marked took 67 ms. A player with that many blocks could drop a frame.
4. **The last block takes a larger region's bytes, whatever its value.** In a heap of 1,000, a block with (100, 2,000, 100, 1) took all that a resize to 1,500 added. A newcomer with (100, 500, 100, 99) then got just 100. That follows from rule 6 in NOTES.md, and README.md says how to avoid it, but the ticket doesn't mention it.

### What's called proved
Two slips were planted in a scratch copy, and all 246 claims still held with each. The committed code has neither.

- **A heap that runs out of handles at its 2^23rd allocation, and panics.** All 95 tests passed too. So it isn't proved that this takes 2^63 allocations. The committed heap made 100 million without trouble.
- **A `change_terms` that gives `BadRequest` for a valid newcomer that has no room.** Six tests caught it.

## 2027-01-07, at 00c737f
**No bug found.** This second review looked where the first didn't, and left out the check of what's called proved, as its issue asked.

### What was tried
The calls came from separate projects that added the package.

- **"The old calls keep their answers and their speed."** 7.2 million random rounds of `free`, `allocate` and `mark_in_use`, with 254,000 trims, many ties and up to 20,000 blocks, gave the same offsets, sizes and refusals as at 13f87a3, 71a081e, cbe38a0 and 393b0cd. With changes of terms mixed in, they matched 393b0cd. The benchmark is no slower than before the last two tickets, apart from noise.
- **Other builds.** The run with changes of terms gave the same answers in a `--dev` build, in JavaScript and in WebAssembly. The last two also chose rightly between losses near 2^118, and searched a million tails without running out of stack. `stet release` passes.
- **Four cores sharing one heap under a lock, with real bytes,** for 6 million steps with 345,000 trims. Owners learned their sizes only from the changes. The budget kept moving, and was followed by lowering preferred sizes and cutting the real region. No marked byte was lost, and offsets stayed aligned though the capacities weren't.
- **Misuse.** The compiler refuses to copy a heap (also through `List.filled`, `Frozen` or `..`), set its capacity, forge a handle, import internal/, or silently drop the changes from `free` or `resize`.
- **Awkward orders, up to a million blocks:** rising, falling, random and zero values, a million holes of nearly one size, lists of blocks a power of two apart, repeated refusals, and a large heap that has emptied. None took over 2 s, apart from gap 2 below.
- **Peak memory during `change_terms`,** with 300,000 to a million entries, was 155 to 183 bytes an entry. README.md says about 200.

### Known gaps, for the owner to decide
Neither breaks a rule.

1. **A budget outside 0 to 2^56 panics in the caller, and README.md doesn't give that range.** A caller read an Int and passed it to `resize` with a `catch`. It built with no warning. With -1, or the largest Int for "no limit", it stopped with "not a valid Size". That's Stet's guard on a `Size`, which `new` takes too. But a request or a mark takes any Int, and fails cleanly if it's bad.
2. **One kind of buffer is enough for a trim to look at every block,** where README.md's example has two. All the blocks had (4, 32, 4, 1), and every other one was marked to 24 and had 16 free bytes behind it. Allocating and freeing a fixed 28 took 0.3 ms among 100,000 blocks, and 3 ms among a million. That's within README.md's worst case, whose cost the owner has accepted.
