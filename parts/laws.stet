// Laws about one block, which an importer's proofs can call. Their own proofs look inside the heap,
// so they can't be with the other laws in proved.stet.

part of elastic

// Between calls, a block that wants another step never has room for it.
pub proof fn blocks_grow_when_they_can(heap: ElasticHeap, handle: Handle) {
  claim if heap.get(handle) is some(block) and heap.request_of(handle) is some(request) {
    block.size == request.preferred or not heap.is_free(block.offset + block.size, request.step)
  }

  if heap.has(handle) {
    slot = heap.ring.slots[handle.slot]
    block_is_in_the_way(heap, slot.next, slot.block.end(), slot.block.terms.step)
  }
}

// A block's room takes in every free byte right behind it, and no other.
pub proof fn room_ends_with_the_free_bytes(heap: ElasticHeap, handle: Handle) {
  claim if heap.get(handle) is some(block) {
    heap.room_of(handle) >= block.size
      and heap.is_free(block.offset + block.size, heap.room_of(handle) - block.size)
      and not heap.is_free(block.offset + heap.room_of(handle), 1)
  }

  if heap.has(handle) {
    slot = heap.ring.slots[handle.slot]
    block_is_in_the_way(heap, slot.next, slot.block.limit(), 1)
  }
}
