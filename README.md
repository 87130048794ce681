# elastic

This Stet package is an allocator for buffers that can use more memory and can survive on less, such as a video player's read-ahead, subtitles and thumbnails. Each request gives a minimum, a preferred size, a step and what each extra step is worth. When no hole fits a newcomer's minimum, the heap trims the tail that loses the least value. When room comes free behind a block, the block grows into it. An owner can change those terms later, and keep what its block holds.

The heap hands out offsets into a region that you own, such as a list of bytes or a GPU buffer. It never sees the contents, so it can't move or copy them. The region's end can move, so a heap can follow a budget.

It's proved that blocks never move or overlap, that none falls below its minimum or loses a byte that its owner has marked in use, and that every change of size is reported. It's also proved that a trim happens only when no hole fits, and loses the least value. Alignment, how tightly a newcomer fits its hole, the heap's own memory use and the failures' messages are only tested, and speed is only measured. [What's proved](#whats-proved) has the full lists.

## Getting started
You need `stet` on your PATH. In an empty folder, make a program and add this package to it, where `PATH/TO/ELASTIC` is the folder that has this README:

```sh
stet new . tool empty
stet add PATH/TO/ELASTIC media/elastic
```

Replace src/main.stet with this program, in which the thumbnails make room for subtitles:

```stet
import media/elastic { ElasticHeap, Request }

fn main() {
  var heap = ElasticHeap.new(1000, id: 1)
  video = heap.allocate(Request { minimum: 200, preferred: 600, step: 100, value: 10 })
  thumbnails = heap.allocate(Request { minimum: 100, preferred: 400, step: 50, value: 1 })

  // Mark bytes before you write them. Any others past the minimum can be taken away.
  heap.mark_in_use(video.handle, 450)
  heap.mark_in_use(thumbnails.handle, 120)

  // The region is full. Pass each change on to the owner of `change.handle`.
  subtitles = heap.allocate(Request.fixed(80))
  for change in subtitles.changes {
    Console.print("trimmed from {change.old_size} to {change.new_size}")
  }

  for change in heap.free(subtitles.handle) {
    Console.print("grown from {change.old_size} to {change.new_size}")
  }
}
```

Run it with `stet run`, and it prints:

```text
trimmed from 400 to 300
grown from 300 to 400
```

## The calls
| Call | What it does | Fails with |
|-|-|-|
| `ElasticHeap.new(capacity, id)` | Makes a heap for a region of that many bytes, from 0 to 2^56. Any other capacity panics. The id is any Int. You can read them back as `heap.capacity` and `heap.id`. | |
| `allocate(request)` | Returns the new block's `handle`, `offset` and `size`, and the `changes` that made room for it. | `NoRoom`, `BadRequest` |
| `free(handle)` | Frees a block, and returns the changes of size that follow. | `UnknownBlock` |
| `mark_in_use(handle, bytes)` | Protects the block's first `bytes` bytes from trims. It replaces the last mark, so 0 clears it. | `UnknownBlock`, `OutsideBlock` |
| `change_terms(entries, newcomer)` | Gives each listed block a new request, and then allocates the newcomer, which is optional. Returns the `newcomer`'s `handle`, `offset` and `size`, and the `changes`. | `BadEntry`, or for the newcomer `NoRoom`, `BadRequest` |
| `resize(capacity)` | Moves the region's end, and returns the changes of size that follow. It takes any Int, and refuses one that isn't from 0 to 2^56. | `BadCapacity`, `BlockPastEnd` |
| `get(handle)` | Returns the block's `offset`, `size` and `in_use` as they are now, or none if it's been freed or is another heap's. | |
| `request_of(handle)` | Returns the block's present terms as a Request, with the preferred size rounded down, or none if it's been freed or is another heap's. | |
| `has(handle)` | Says whether the block is still allocated in this heap. | |

- A minimum and a step are at least 1, and a value is at least 0. A preferred size that falls between two steps is rounded down.
- Each change is a `Resize`, which has one block's `handle`, `old_size` and `new_size`. The call `resize` is about the whole region.
- If every minimum and step is a multiple of some alignment, then so is every offset.
- Bytes that a block gains hold whatever was there before.
- A heap treats a handle from a heap with another id as it treats a freed one. Their handles are never equal, so one Map can have both heaps' handles as its keys.
- **Give each heap an id of its own, also when it replaces another.** Heaps with the same id can't be told apart, so one's handle may name, free, mark or change the terms of a block in the other.

demo/main.stet is a video player with real bytes, which draws its region after each event. Run `stet run demo/main.stet` in this package's folder, and among its lines you'll see these:

```text
RRRRRRRRRRRRRRrrrrrrrrrrrrrrtttttttttttttttttttt  fill Read-ahead
  Thumbnails goes from 20 pages to 16
RRRRRRRRRRRRRRrrrrrrrrrrrrrrttttttttttttttttssss  open Subtitles
```

## Changing terms
Whoever comes first gets the memory. Here the thumbnails and subtitles have 52 MiB of 64 when playback starts, which would leave 12 for the read-ahead. So the player makes way for it:

```stet
import media/elastic { ElasticHeap, NewTerms, Request }

const mib = 1 << 20

fn in_mib(minimum: Int, preferred: Int, step: Int, value: Int) -> Request {
  Request { minimum: minimum * mib, preferred: preferred * mib, step: step * mib, value }
}

fn main() {
  var heap = ElasticHeap.new(64 * mib, id: 1)
  subtitles = heap.allocate(in_mib(1, 4, step: 1, value: 3))
  thumbnails = heap.allocate(in_mib(4, 48, step: 4, value: 1))
  heap.mark_in_use(thumbnails.handle, 6 * mib)

  // Play. The thumbnails give up their spare bytes, and keep those that they've marked.
  browsing = heap.request_of(thumbnails.handle) else panic("they haven't been freed")
  playing = Request { ..browsing, preferred: 8 * mib }
  outcome = heap.change_terms(
    [NewTerms { handle: thumbnails.handle, request: playing }],
    newcomer: in_mib(8, 60, step: 4, value: 10),
  )

  // Pass the changes on before the newcomer is used.
  for change in outcome.changes {
    Console.print("from {change.old_size / mib} MiB to {change.new_size / mib}")  // 48 to 8
  }

  read_ahead = outcome.newcomer else panic("one was asked for")
  Console.print("{read_ahead.size / mib} MiB ahead, {subtitles.size / mib} of subtitles")  // 52, 4

  // Browse again. The thumbnails get their old terms, and grow back once the read-ahead is gone.
  _ = heap.change_terms([NewTerms { handle: thumbnails.handle, request: browsing }])
  for change in heap.free(read_ahead.handle) {
    Console.print("from {change.old_size / mib} MiB to {change.new_size / mib}")  // 8 to 48
  }
}
```

- A listed block keeps its handle, offset and mark. Its *room* is its size plus the free bytes right behind it, and it takes the largest size that its new terms allow there. Nobody is trimmed for it.
- The newcomer is placed as if it were allocated right after that, so it may trim any block, listed or not. A listed block grows first, so it can take a hole that the newcomer would have had.
- There's one change for each block whose size differs from before the call. Listed blocks come first, in the list's order.
- One fault refuses the whole call, and the newcomer is looked at only if every entry is good. A `BadEntry` has the `position` of the first bad entry, counting from 0, and as its `reason` the first of these that applies:

| Reason | Meaning |
|-|-|
| `:unknown_block` | The handle is freed, or is another heap's. |
| `:repeated` | An earlier entry has the same handle. |
| `:bad_request(problem)` | `allocate` would refuse the request with this `BadRequest`. |
| `:minimum_over_room(room)` | The new minimum is more than the block's room. |
| `:size_under_mark(size, mark)` | The new size would be less than the mark. |

## Following a budget
Call `resize` whenever the budget changes. The region still starts at 0, the heap keeps its id, and every block keeps its handle, offset, mark and terms.

```stet
import media/elastic { BadCapacity, BlockPastEnd, ElasticHeap, NewTerms, Request, Resize }

const mib = 1 << 20

fn tell_owners(changes: [Resize]) {
  for change in changes {
    Console.print("from {change.old_size / mib} MiB to {change.new_size / mib}")
  }
}

// Gets as near to the budget as the blocks allow. One that's out of range changes nothing.
fn follow_budget(edit heap: ElasticHeap, budget: Int) {
  changes = heap.resize(budget) catch refusal {
    match refusal {
      BadCapacity(_) => []
      BlockPastEnd { smallest_capacity } => heap.resize(smallest_capacity)
    }
  }

  tell_owners(changes)
  Console.print("the region has {heap.capacity / mib} MiB")
}

fn main() {
  var heap = ElasticHeap.new(64 * mib, id: 1)
  usual = Request { minimum: 8 * mib, preferred: 56 * mib, step: 4 * mib, value: 10 }
  read_ahead = heap.allocate(usual)
  heap.mark_in_use(read_ahead.handle, 10 * mib)

  // The system runs short. The free bytes go at once, but the read-ahead is in the way of the rest.
  budget = 32 * mib
  follow_budget(edit heap, budget)  // The region has 56 MiB.

  if 0 <= budget < heap.capacity {
    // It needs a whole step past its minimum to keep the bytes that it has marked.
    lean = Request { ..usual, preferred: max(budget - read_ahead.offset, 12 * mib) }
    outcome = heap.change_terms([NewTerms { handle: read_ahead.handle, request: lean }])
    tell_owners(outcome.changes)  // 56 to 32
    follow_budget(edit heap, budget)  // The region has 32 MiB.

    // It has no room to grow now, so it can have its usual terms back, ready for a larger budget.
    _ = heap.change_terms([NewTerms { handle: read_ahead.handle, request: usual }])
  }

  // The player comes to the front.
  follow_budget(edit heap, 96 * mib)  // 32 to 56, and the region has 96 MiB.

  // The system reports "no limit".
  follow_budget(edit heap, -1)  // The region still has 96 MiB.
}
```

- **A budget below 0 or above 2^56** is refused with a `BadCapacity`, whose `capacity` is the number that you gave, and nothing changes. That comes first if a block is in the way too. If you haven't checked your first budget, make a heap of 0 and resize it, since `new` would panic.
- **To grow,** get the memory first, and then resize. The added bytes join any free bytes at the end. If the last block wants more steps, it takes them at once, so pass the changes on. To keep the bytes for a newcomer, first lower that block's preferred size.
- **To shrink,** resize first, and then hand back only what's past `heap.capacity`. Only free bytes at the end can be given up, and nobody is trimmed. If a block has a byte beyond the new end, marked or not, nothing changes, and `BlockPastEnd` gives the `smallest_capacity` that would be accepted just now.
- **To go lower than that,** use `get` to find your blocks that end past the budget, and free them or give them smaller terms. The block before a freed one may grow into its room, and so be in the way in its turn. Lower its preferred size too.

## Speed
bench/main.stet times a round of `free`, `allocate` and `mark_in_use`, and takes numbers of blocks as its arguments. These are averages on one machine, across its mixes of requests:

| Blocks | With room to spare | Short of room | A trim that looks at every block |
|-:|-:|-:|-:|
| 8 | 0.1 µs | 0.1 to 0.2 µs | 0.1 µs |
| 1,000 | 0.2 to 0.3 µs | 0.4 to 0.7 µs | 6 µs |
| 1,000,000 | 0.7 to 0.9 µs | 1.5 to 9 µs | 9,000 µs |

One kind of buffer, with differing marks and holes, is enough for every trim to look at every block. So are two ordinary kinds, as in the last column: their tails and steps are within a factor of two, and one has the cheaper steps while the other has the longer steps or the longer tail.

**A single trim can take far longer than any of those averages.** Once a heap has had 1,000 blocks at a time, it keeps an index of their tails. It brings that up to date only when no hole fits a newcomer, even one that it then refuses. So its first trim from then on pays for every block, and a later one pays for each block that has been added, freed, marked or otherwise changed since the last.

The benchmark fills a heap with blocks of minimum 8, preferred size 64, step 8 and value 1, and times single trims for a fixed 8. These are the ranges seen so far, there and in other programs that make the same calls:

| Blocks | The first trim | The next after marking every block, in order | The same, in a random order |
|-:|-:|-:|-:|
| 8 | up to 5 µs | up to 1 µs | up to 1 µs |
| 1,000 | 15 to 35 µs | 14 to 16 µs | 25 µs |
| 1,000,000 | 19,000 to 90,000 µs | 16,000 to 19,000 µs | 230,000 to 240,000 µs |

None of these figures is a limit, and the same trim may also have to look at every block. If you plan frames by them, run the benchmark on your own machine.

`change_terms` takes about 0.1 µs for each entry, or 0.6 µs in a heap of a million blocks, whether the list is short or long. A newcomer adds what `allocate` would take.

`resize` looks only at the last block, and takes about 0.01 µs, even in a heap of a million.

## Memory
The heap's records are outside the region. They usually take 150 to 400 bytes for each block, and at most 1,000 for each plus 100 KB. That goes by the most blocks that it has had at once, since a freed block's record is kept for the next. While `change_terms` runs, it also needs about 200 bytes for each entry.

## What's proved
These hold for every heap, of any size, after any calls. The claims are on the calls in elastic.stet and parts/change_terms.stet, in terms of what `get` returns. Your own proofs can use them, along with the spec functions in parts/specs.stet and the laws in parts/laws.stet. proved.stet has the laws about several blocks, calls or heaps.

**Your block**
- It's inside the region, and shares no byte with another.
- Its size is your minimum plus a whole number of steps, at most your preferred size, and at least your mark. That goes by your latest terms.
- Right after `allocate`, `get` gives the offset and size that were returned. Whatever other owners do with their own handles, your handle keeps naming that block, with the same offset and mark.
- Every change to its size is reported, and every report is true. `allocate` only shrinks other blocks, `free` only grows them, and `mark_in_use` changes nothing but that mark.
- Between calls, if it wants another step, there's no room for that step behind it.
- Once it's freed, its handle never names a block again.

**A newcomer**
- If its minimum fits in a *hole*, which is one unbroken run of free bytes, it's accepted and nobody is trimmed. No hole could have given it another step that it wants.
- A valid request is refused only if no trims, of any blocks, could make a hole for its minimum. Blocks never move, so separate holes don't add up.
- No other place for its minimum would have lost less value, and a trim takes the fewest steps that make room.

**A change of terms**
- An entry refuses the call exactly when it has one of the five faults above, and the failure gives the first such position. Otherwise only a newcomer can refuse it.
- After a refusal, every block has the size, mark and terms that it had, and there's no new block.
- Every block keeps its handle, offset and mark. A listed block has its new terms, and any other keeps its own.
- With no newcomer, a listed block has the largest size that its terms allow in its room, and no other block changes size.
- A newcomer is accepted, placed and given its trim just as if `allocate` had been called right after the new terms took effect. So all that's proved above of a newcomer holds, for the heap as it would be then.
- You're told exactly once if your block's size differs from before the call, with both sizes, and not at all if it doesn't.

**A resize**
- Every block keeps its handle, offset, mark and terms, and every byte that it had. Those bytes are all still in the region.
- No number makes it panic, and after a refusal nothing at all has changed.
- It fails with `BadCapacity` exactly when the number is below 0 or above 2^56, and the failure gives that number.
- Any other number is refused exactly when a block has a byte beyond the new end, and the failure gives the smallest capacity that would be accepted.
- Otherwise the capacity is the new one, and all that's proved of later calls goes by it.
- No block changes size unless the region gets larger. If one grows, its owner is told exactly once.

**Heaps with different ids**
- A heap keeps the id that it was given.
- A handle that one of them gave out, for a new block or in a list of changes, names no block in the other, and so equals none of the other's handles. Passing it to the other's `free` or `mark_in_use` fails with `UnknownBlock`, and changes nothing. A list of new terms that has it is refused, and changes nothing.
- The id has no effect on any offset, size or trim. Two new heaps of the same capacity that are given the same calls, each with its own handles, make the same choices, even among equal losses.

**Running out of handles**
- A new heap has 2^63 - 1 handles to give out, which would last 29,000 years at ten million a second.
- Each new block uses up exactly one, whether it comes from `allocate` or with a change of terms. Nothing else does, not even a newcomer that's refused.
- The heap doesn't run out while it has one left.

**Every call**
- A call that fails changes no block.
- A call on a heap ends, and whatever numbers it's given, it doesn't panic unless the heap has run out of handles for new blocks. That's the one call of `panic` that `stet add` reports.

### Where the proofs stop
- They're about offsets and sizes. It's up to you to pass each change on to its owner, to mark bytes before you write them, and to stay inside your block.
- A handle from another heap with the same id breaks none of these rules, but it may name somebody else's block.
- They assume the claims of Stet's std and bitset, and that there's memory for the heap's own records and stack for a search that's under 60 calls deep. That includes memory for a list of new terms, which can name up to 2^32 - 1 blocks.
- They say nothing of speed or memory use, or of the demo and the benchmark.

### What's only tested
- A newcomer's hole is within an eighth of the tightest one, and it starts at the front of that hole.
- Offsets are aligned to whatever divides every minimum and step, old or new.
- The limit on the heap's memory, and that a steady turnover of blocks reuses its records.
- The order of the changes from `change_terms`, and that neither a short list nor a resize looks at every block.
- Whether `change_terms` fails with `NoRoom` or `BadRequest` when it refuses a newcomer.
- Which `BadRequest` a bad request gets, which reason a bad entry gets, the sizes in any failure but `BlockPastEnd`, and every failure's message.

The tests also run the heap beside a plain model that's written from the spec, and each index beside a plain search, in case a claim says the wrong thing. One makes 8,400,000 blocks in a single heap, and beyond that the number of handles rests on the proof. slow/early_handles.sh, which you run by hand, checks that the proof fails for copies that run out early.
