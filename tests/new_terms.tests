// Reading and changing the terms of live blocks.

import elastic {
  BadEntry, ElasticHeap, EntryFault, Extent, Handle, NewTerms, NoRoom, Outcome, Request, Resize,
}
import ./helpers { terms }

test "a block's terms read back rounded down, until it's freed" {
  var heap = ElasticHeap.new(200, id: 1), other = ElasticHeap.new(200, id: 2)
  handle = heap.allocate(terms(100, 350, 100, 7)).handle
  _ = other.allocate(terms(100, 350, 100, 7))
  expect heap.request_of(handle) == terms(100, 300, 100, 7)
  expect other.request_of(handle) is none
  _ = heap.free(handle)
  expect heap.request_of(handle) is none
}

fn give(handle: Handle, request: Request) -> NewTerms { NewTerms { handle, request } }

fn size_change(handle: Handle, old_size: Size, new_size: Size) -> Resize {
  Resize { handle, old_size, new_size }
}

// A heap of 1,000, where A has 600 bytes and has marked 250, B has 300, and the last 100 are free.
fn two_elastic_blocks(id: Int = 1) -> (ElasticHeap, Handle, Handle) {
  var heap = ElasticHeap.new(1000, id)
  a = heap.allocate(terms(100, 600, 100, 1)).handle
  b = heap.allocate(terms(200, 300, 100, 10)).handle
  heap.mark_in_use(a, 250)
  (heap, a, b)
}

fn expect_untouched(edit heap: ElasticHeap, a: Handle, b: Handle) {
  expect heap.get(a) == Extent { offset: 0, size: 600, in_use: 250 }
  expect heap.get(b) == Extent { offset: 600, size: 300, in_use: 0 }
  expect heap.request_of(a) == terms(100, 600, 100, 1)
  expect heap.request_of(b) == terms(200, 300, 100, 10)
  placed = heap.allocate(Request.fixed(200))
  expect placed.offset == 400 and placed.changes == [size_change(a, 600, 400)]
}

test "an empty list changes nothing" {
  var (heap, a, b) = two_elastic_blocks()
  expect heap.change_terms([]) == Outcome { newcomer: none, changes: [] }
  expect_untouched(edit heap, a, b)
}

test "blocks grow and shrink in the list's order, and what they give up is free at once" {
  var (heap, a, b) = two_elastic_blocks()
  outcome = heap.change_terms([give(b, terms(200, 900, 50, 10)), give(a, terms(100, 350, 100, 1))])
  expect outcome.changes == [size_change(b, 300, 400), size_change(a, 600, 300)]
  expect heap.request_of(a) == terms(100, 300, 100, 1)
  placed = heap.allocate(Request.fixed(300))
  expect placed.offset == 300 and placed.changes == []
}

test "new terms can't cost a marked byte" {
  var (heap, a, _) = two_elastic_blocks()
  expect heap.change_terms([give(a, terms(100, 200, 100, 1))]) fails BadEntry {
    position: 0,
    reason: :size_under_mark(size: 200, mark: 250),
  }

  off_step = [give(a, terms(50, 1000, 100, 1))]
  heap.mark_in_use(a, 551)
  expect heap.change_terms(off_step) fails BadEntry {
    position: 0,
    reason: :size_under_mark(size: 550, mark: 551),
  }

  heap.mark_in_use(a, 550)
  expect heap.change_terms(off_step).changes == [size_change(a, 600, 550)]
}

test "a new minimum has to fit in the block's room" {
  var (heap, a, b) = two_elastic_blocks()
  expect heap.change_terms([give(a, Request.fixed(601))]) fails BadEntry {
    position: 0,
    reason: :minimum_over_room(600),
  }

  expect heap.change_terms([give(b, Request.fixed(401))]) fails BadEntry {
    position: 0,
    reason: :minimum_over_room(400),
  }

  expect heap.change_terms([give(b, Request.fixed(400))]).changes == [size_change(b, 300, 400)]
}

test "a higher value or minimum sends the next trim elsewhere" {
  var (heap, a, b) = two_elastic_blocks()
  request = each(terms(100, 600, 100, 50), terms(500, 600, 100, 1))
  expect heap.change_terms([give(a, request)]).changes == []
  placed = heap.allocate(Request.fixed(200))
  expect placed.offset == 800 and placed.changes == [size_change(b, 300, 200)]
}

test "one bad entry refuses the whole list" {
  var (heap, a, b) = two_elastic_blocks()
  (_, _, foreign) = two_elastic_blocks(id: 2)
  first = give(a, terms(100, 300, 100, 1))
  (second, expected) = each(
    (give(b, Request.fixed(401)), EntryFault.minimum_over_room(400)),
    (first, EntryFault.repeated),
    (give(a, terms(100, 300, 0, 1)), EntryFault.repeated),
    (give(foreign, terms(200, 300, 0, 10)), EntryFault.unknown_block),
    (give(b, terms(401, 401, 0, 10)), EntryFault.bad_request(:step_below_one)),
  )

  expect heap.change_terms([first, second, first]) fails BadEntry { position: 1, reason }
    and reason == expected
  expect_untouched(edit heap, a, b)
}

test "a freed handle isn't a repeat of the block that has taken its place" {
  var (heap, _, freed) = two_elastic_blocks()
  _ = heap.free(freed)
  fresh = heap.allocate(Request.fixed(10)).handle
  expect heap.change_terms(
    [fresh, freed].map(handle => give(handle, Request.fixed(20)))
  ) fails BadEntry { position: 1, reason: :unknown_block }
}

test "thumbnails make way for the read-ahead, and grow back when it's gone" {
  var heap = ElasticHeap.new(1000, id: 1)
  thumbnails = heap.allocate(terms(100, 700, 100, 1)).handle
  heap.mark_in_use(thumbnails, 150)

  outcome = heap.change_terms([give(thumbnails, terms(100, 200, 100, 1))], terms(200, 800, 100, 10))
  read_ahead = outcome.newcomer else panic("a newcomer was asked for")
  expect (read_ahead.offset, read_ahead.size) == (200, 800)
  expect outcome.changes == [size_change(thumbnails, 700, 200)]
  expect heap.get(thumbnails) == Extent { offset: 0, size: 200, in_use: 150 }

  expect heap.change_terms([give(thumbnails, terms(100, 700, 100, 1))]).changes == []
  expect heap.free(read_ahead.handle) == [size_change(thumbnails, 200, 700)]
  expect heap.request_of(read_ahead.handle) is none
}

test "a bad entry is reported before a bad newcomer" {
  var (heap, a, b) = two_elastic_blocks()
  entries = [give(a, terms(100, 300, 100, 1)), give(b, terms(200, 300, 0, 10))]
  expect heap.change_terms(entries, Request.fixed(0)) fails BadEntry {
    position: 1,
    reason: :bad_request(:step_below_one),
  }

  expect_untouched(edit heap, a, b)
}

test "a bad newcomer refuses the whole list" {
  var (heap, a, b) = two_elastic_blocks()
  expect heap.change_terms(
    [give(a, terms(100, 300, 100, 1))],
    Request.fixed(0),
  ) fails :minimum_below_one
  expect_untouched(edit heap, a, b)
}

test "a bad newcomer doesn't change how a later tie between holes falls" {
  var heap = ElasticHeap.new(250, id: 1)
  blocks = List.filled_by(5, _ => heap.allocate(Request.fixed(50)).handle)
  for at in [1, 3] { _ = heap.free(blocks[at]) }

  // These terms would fill the hole at 50, if they were tried out before the newcomer was checked.
  is_call_made = each(true, false)
  if is_call_made {
    entries = [give(blocks[0], Request.fixed(100))]
    expect heap.change_terms(entries, Request.fixed(0)) fails :minimum_below_one
  }

  expect heap.allocate(Request.fixed(50)).offset == 50
}

test "a newcomer that has no room refuses the whole list" {
  var (heap, a, b) = two_elastic_blocks()
  expect heap.change_terms([give(a, terms(100, 300, 100, 1))], Request.fixed(301)) fails NoRoom {
    minimum: 301,
  }

  expect_untouched(edit heap, a, b)
}

test "a newcomer with an empty list can trim a block as far as the step that its mark ends in" {
  var heap = ElasticHeap.new(1000, id: 1)
  a = heap.allocate(terms(100, 1000, 100, 1)).handle
  heap.mark_in_use(a, 650)
  expect heap.change_terms([], Request.fixed(301)) fails NoRoom { minimum: 301 }
  outcome = heap.change_terms([], Request.fixed(300))
  expect outcome.newcomer?.offset == 700 and outcome.changes == [size_change(a, 1000, 700)]
}

test "a block that grows and is then trimmed is told only of the difference" {
  var (heap, _, b) = two_elastic_blocks()
  (need, offset) = each((100, 900), (200, 800))
  outcome = heap.change_terms([give(b, terms(100, 400, 100, 0))], Request.fixed(need))
  expect outcome.newcomer?.offset == offset
  if need == 100 {
    expect outcome.changes == []
  } else {
    expect outcome.changes == [size_change(b, 300, 200)]
  }
}

test "a trim of a block that isn't listed is reported last" {
  var (heap, a, b) = two_elastic_blocks()
  outcome = heap.change_terms([give(b, terms(200, 400, 100, 10))], Request.fixed(100))
  expect outcome.newcomer?.offset == 500
  expect outcome.changes == [size_change(b, 300, 400), size_change(a, 600, 500)]
}

test "a listed block that only the newcomer resizes keeps its place in the changes" {
  var (heap, a, b) = two_elastic_blocks()
  entries = [give(a, terms(100, 600, 100, 2)), give(b, Request.fixed(400))]
  outcome = heap.change_terms(entries, Request.fixed(100))
  expect outcome.changes == [size_change(a, 600, 500), size_change(b, 300, 400)]
}

test "a list can have 100,000 blocks" {
  count = 100_000
  var heap = ElasticHeap.new(1_600_000, id: 1)
  handles = List.filled_by(count, _ => heap.allocate(terms(8, 16, 8, 1)).handle)
  entries = handles.map(handle => give(handle, Request.fixed(8)))
  expect heap.change_terms(entries + [entries[0]]) fails BadEntry {
    position: 100_000,
    reason: :repeated,
  }

  expect handles.all(handle => heap.get(handle)?.size == 16)

  expect heap.change_terms(entries).changes == handles.map(handle => size_change(handle, 16, 8))
  expect heap.allocate(Request.fixed(9)) fails NoRoom { minimum: 9 }
  expect heap.allocate(Request.fixed(8)).changes == []
}

// If each call looked at every block, this would be far over a test's limits.
test "a short list is quick in a large heap" {
  count = 100_000
  var heap = ElasticHeap.new(count * 16, id: 1)
  handles = List.filled_by(count, _ => heap.allocate(terms(8, 16, 8, 1)).handle)
  for handle in handles {
    expect heap.change_terms([give(handle, Request.fixed(8))]).changes
      == [size_change(handle, 16, 8)]
  }
}

test "new terms of any size overflow nothing" (capacity: Size, requests: List<Request>) {
  var heap = ElasticHeap.new(capacity, id: 1)
  placed = heap.allocate(terms(1, Int.max_value(), 1, 1)) catch NoRoom(_) { return }
  for at, request in requests {
    _ = heap.change_terms([give(placed.handle, request)], requests.get(at + 1)) catch _ { continue }
    expect heap.get(placed.handle) is some(block)
      and request.minimum <= block.size <= request.preferred
  }
}

test "a bad entry says where it is and what was wrong" {
  (reason, message) = each(
    (EntryFault.unknown_block, "the handle doesn't name a block in this heap"),
    (EntryFault.repeated, "an earlier entry has the same handle"),
    (EntryFault.bad_request(:negative_value), "a step's value can't be negative"),
    (EntryFault.minimum_over_room(400), "the minimum is more than the block's room of 400 bytes"),
    (EntryFault.size_under_mark(200, 250), "a size of 200 can't hold the 250 bytes in use"),
  )

  expect "{BadEntry { position: 3, reason }}" == "entry 3: {message}"
}
