# Notes

## Open questions about the spec
None.

## Rules that must always hold
1. My block never moves, and none of its bytes is in another block or outside the region.
2. My block's size is always my minimum plus a whole number of my steps, and never more than I prefer, by my latest terms.
3. I never lose a byte that I've marked in use.
4. Nobody is trimmed while a hole fits the newcomer's minimum. If it comes with a change of terms, this rule and the next go by the heap as the new terms leave it.
5. When somebody has to be trimmed, the least value is lost, and a newcomer is refused only if no trim can make room for it.
6. My block grows back as soon as there's room behind it.
7. I'm told of every change to my block's size, and a call that's refused changes no block.
8. My handle names my block until I free it, and nothing after that.
9. A handle from a heap with another id never names, frees, marks or changes the terms of a block in my heap.
10. The same calls give the same offsets, sizes and changes of size, whatever the heap's id.
11. A change of terms happens whole or not at all. After a refusal, every block has the size, mark and terms that it had, and there's no new block.
12. New terms never move my block or cost me a marked byte.
13. I'm told just once if a change of terms changed my block's size, and not at all if it didn't.
14. Resizing the region never moves my block or takes a byte from it.
15. No number that I give to a resize stops my program, and a refused resize changes nothing.
16. My heap doesn't run out of handles until it has made 2^63 - 1 blocks.

## Other rules
- A preferred size that falls between two steps is rounded down.
- A newcomer gets the largest size that any hole can give it. It starts at the front of a hole that's within an eighth of the tightest one for that size.
- A newcomer trims only for its minimum, however valuable it is.
- A newcomer that trims a tail starts at that block's new end, and takes any whole steps of its own that fit in what the trim freed.
- A trimmed block can't grow past a newcomer in its old tail, so it waits until that one is freed.
- `allocate`, `free` and `resize` give their changes as a list, though today it has one at most.
- Growth happens during `free`, a change of terms or a resize, and can't be put off.
- A block with new terms takes the largest size that they allow in its room, which is its size plus the free bytes right behind it. Nobody is trimmed for it.
- Listed blocks grow before the newcomer is placed, so they can take a hole that it would have had.
- A change of terms reports listed blocks in the list's order, and then any other that was trimmed.
- The first bad entry refuses a change of terms, for the first of these that applies: an unknown handle, a repeated handle, a bad request, a minimum over the room, a size under the mark. The newcomer is looked at only if every entry is good.
- A larger region gives the last block room, so by rules 6 and 7 it grows at once, and `resize` reports that. A newcomer gets only what it leaves, or has to trim.
- A resize to a number in range is refused if any block has a byte beyond the new end, even one that isn't marked and could be trimmed. The failure gives the last block's end.
- A trim keeps the exact least loss, even where that means looking at every block.
- Among equal losses the heap may trim any, but the same calls always give the same answers. A call whose newcomer is refused for lack of room counts as one of those calls, since it can change how a later tie falls, between equal losses or between holes of the same size.
