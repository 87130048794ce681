# Notes

## Open questions about the spec
None.

## Rules that must always hold
1. No call moves my block, and none of its bytes is in another block or outside the region.
2. My block's size is always my minimum plus a whole number of my steps, and never more than I prefer, by my latest terms.
3. No trim or change of terms costs me a byte that I've marked in use, and resizing the region costs me no byte at all.
4. Nobody is trimmed while a hole fits the newcomer's minimum. If it comes with a change of terms, this rule and the next go by the heap as the new terms leave it.
5. When somebody has to be trimmed, exactly the least value is lost, however long the search takes. A valid newcomer is refused only if no trim can make room for it.
6. My block grows as soon as there's room behind it for a step that it wants, in the same call. That can't be put off.
7. I'm told just once if a call changed my block's size, and not at all if it didn't.
8. A call happens whole or not at all. After a refusal, every block has the size, mark and terms that it had, and there's no new block. A refused resize changes nothing at all.
9. My handle names my block until I free it, and nothing after that.
10. A handle from a heap with another id never names, frees, marks or changes the terms of a block in my heap.
11. The same calls give the same offsets, sizes and changes of size, whatever the heap's id.
12. No number that I give to a resize stops my program.
13. My heap doesn't run out of handles until it has made 2^63 - 1 blocks.

## Other rules
- A newcomer trims only for its minimum, however valuable it is. It starts at the trimmed block's new end, and takes any whole steps of its own that fit in what the trim freed.
- A trimmed block can't grow past a newcomer in its old tail, so it waits until that one is freed.
- `allocate`, `free` and `resize` give their changes as a list, though today it has one at most.
- Among equal losses the heap may trim any. A call whose newcomer is refused for lack of room counts among "the same calls" of rule 11, since it can change how a later tie falls, between equal losses or between holes of the same size. One that's refused as a bad request can't.
