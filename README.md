# elastic

An allocator for buffers that can use more memory and can survive on less. Each request gives a minimum, a preferred size, a step and what each extra step is worth. When no hole fits a newcomer's minimum, the heap trims the tail that loses the least value. When room comes free behind a block, the block grows into it.

The heap hands out offsets into a region that you own, such as a list of bytes or a GPU buffer. It never sees the contents, so it can't move or copy them.

## Using it
Add the package with `stet add PATH/TO/THIS/FOLDER media/elastic`, and then:

```stet
import media/elastic { ElasticHeap, Request }

fn main() {
  var heap = ElasticHeap.new(1000)
  video = heap.allocate(Request { minimum: 200, preferred: 600, step: 100, value: 10 })
  thumbnails = heap.allocate(Request { minimum: 100, preferred: 400, step: 50, value: 1 })

  // Mark bytes before you write them. Any others past the minimum can be taken away.
  heap.mark_in_use(video.handle, 450)
  heap.mark_in_use(thumbnails.handle, 120)

  // The region is full. Pass each change on to the owner of `change.handle`.
  subtitles = heap.allocate(Request.fixed(80))
  for change in subtitles.changes {
    Console.print("trimmed from {change.old_size} to {change.new_size}")  // 400 to 300
  }

  for change in heap.free(subtitles.handle) {
    Console.print("grown from {change.old_size} to {change.new_size}")  // 300 to 400
  }
}
```

| Call | What it does | Fails with |
|-|-|-|
| `ElasticHeap.new(capacity)` | Makes a heap for a region of that many bytes. | |
| `allocate(request)` | Returns the new block's `handle`, `offset` and `size`, and the `changes` that made room for it. | `NoRoom`, `BadRequest` |
| `free(handle)` | Frees a block, and returns the changes of size that follow. | `UnknownBlock` |
| `mark_in_use(handle, bytes)` | Protects the block's first `bytes` bytes from trims. It replaces the last mark, so 0 clears it. | `UnknownBlock`, `OutsideBlock` |
| `get(handle)` | Returns the block's `offset`, `size` and `in_use` as they are now, or none if it's been freed. | |
| `has(handle)` | Says whether the block is still allocated. | |

- A minimum and a step are at least 1, and a value is at least 0.
- If every minimum and step is a multiple of some alignment, then so is every offset.
- Bytes that a block gains hold whatever was there before.
- A handle can be a Map's key. Use it only with its own heap, since in another it may name some other block.

demo/main.stet is a video player with real bytes, which draws its region after each event. Build it with `stet build demo/main.stet -o tmp/demo`.

```text
RRRRRRRRRRRRRRrrrrrrrrrrrrrrtttttttttttttttttttt  fill Read-ahead
  Thumbnails goes from 20 pages to 16
RRRRRRRRRRRRRRrrrrrrrrrrrrrrttttttttttttttttssss  open Subtitles
```

## Speed
bench/main.stet times a round of `free`, `allocate` and `mark_in_use`, and takes numbers of blocks as its arguments. On one machine, across its mixes of requests:

| Blocks | With room to spare | Short of room |
|-:|-:|-:|
| 8 | 0.1 µs | 0.1 to 0.2 µs |
| 1,000 | 0.2 to 0.3 µs | 0.4 to 0.7 µs |
| 1,000,000 | 0.7 to 0.9 µs | 1.5 to 9 µs |

Those are averages. A call that finds no hole is slower than the rest, and at worst looks at every block. The heap keeps up to about 250 bytes for each block, outside the region.

## What's proved
- A block's size is always its minimum plus a whole number of steps, and at most its preferred size.
- A block always has the bytes that are marked in use, and trimming or growing it changes neither the mark nor its offset. No trim that `allocate` reports goes below the mark or the minimum.
- A trim takes the fewest steps that make room, given the hole that's recorded behind the block. That hole never has room for another step that the block wants.
- `free` reports only growth, and a call that fails changes no block.

These are only tested, by running the heap beside a plain model, and each index beside a plain search:
- Blocks don't overlap or leave the region, the recorded holes are the real ones, and a handle keeps naming its own block.
- Nobody is trimmed while a hole fits, a trim loses the least value, and a request is refused only if nothing can make room.
- Every change of size is reported.

Each `allocate` checks at run time that the place it chose can make enough room, so a bug in a search would panic before it took marked bytes. Some indexes and sums are checked at run time too.
