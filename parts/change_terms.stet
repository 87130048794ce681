// `change_terms` and its steps. It drafts every listed block before it changes any, installs the
// drafts, and then allocates the newcomer. If that has no room, it installs the originals again.

part of elastic

// Gives each listed block its new terms, and the largest size that they allow in its room. Nobody
// is trimmed for that. Then it allocates the newcomer, if there is one. It does all of that or none
// of it: BadEntry is about the list, and the other failures are about the newcomer.
pub fn ElasticHeap.change_terms(
  edit self,
  entries: [NewTerms],
  newcomer: Request? = none,
) -> Outcome fails BadEntry | BadRequest | NoRoom {
  claim terminates
  claim never panics except [out_of_serials, "deep recursion"]

  // Only a newcomer needs a handle, and it uses one up only if it's placed.
  claim @handles_left()
    == (old self).handles_left() - if succeeds and newcomer is not none { 1 } else { 0 }
  claim before out_of_serials { newcomer is not none and (old self).handles_left() == 0 }

  // A refusal leaves every block's size, mark and terms as they were, and adds no block.
  claim if fails { identical(@ring, old @ring) }

  // A bad entry refuses the call, and the first one is named. Otherwise only a newcomer can.
  claim (fails BadEntry) == not (old self).accepts_first(entries, entries.size)
  claim if fails BadEntry(bad) {
    identical(self, old self)
      and (old self).accepts_first(entries, bad.position)
      and not (old self).accepts_first(entries, bad.position + 1)
  }

  claim if newcomer is none { succeeds or fails BadEntry }

  // A listed block has its new terms. It's as large as they allow, unless a newcomer trimmed it.
  claim if succeeds {
    every entry in entries {
      @request_of(entry.handle) is some(request)
        and request.is_rounded_from(entry.request)
        and @get(entry.handle) is some(block)
        and (newcomer is not none
          or block.size == entry.request.largest_in((old self).room_of(entry.handle)))
    }
  }

  // Any other block keeps its terms, and only a newcomer can trim it.
  claim if succeeds {
    every other: Handle {
      if (old self).get(other) is some(was) and not is_listed(entries, other) {
        @request_of(other) == (old self).request_of(other)
          and @get(other) is some(now)
          and (now.size == was.size or (now.size < was.size and newcomer is not none))
      }
    }
  }

  // Every block keeps its handle, offset and mark, and no block is added but the newcomer.
  claim if succeeds { @has_same_blocks(old self, result.newcomer?.handle) }
  claim if succeeds { @is_told_once(old self, result.changes) }

  // The newcomer's handle is a new one, and names the block that was asked for and returned.
  claim if succeeds { (result.newcomer is none) == (newcomer is none) }
  claim if succeeds and result.newcomer is some(placed) and newcomer is some(wanted) {
    not (old self).has(placed.handle)
      and not (old self).has_expired(placed.handle)
      and @get(placed.handle) == Extent { offset: placed.offset, size: placed.size, in_use: 0 }
      and @request_of(placed.handle) is some(request)
      and request.is_rounded_from(wanted)
  }

  drafts = @drafts_for(entries)

  // `allocate` would refuse a bad newcomer too, but only after the drafts were installed. Undoing
  // that can reorder the indexes, and so change how a later tie falls.
  if newcomer is some(wanted) { _ = Terms.of(wanted) }

  originals = originals_of(@ring, drafts)
  install(edit @ring, edit @holes, edit @trims, drafts)
  spec revised = self
  proof drafts_take_effect(revised, old self, entries, drafts)
  wanted = newcomer else return Outcome { newcomer: none, changes: @changes_to_listed(originals) }

  // Only the indexes can say quickly whether there's room, and they need the new terms for that.
  placed = @allocate(wanted) catch refusal {
    install(edit @ring, edit @holes, edit @trims, originals)
    fail refusal
  }

  var changes = @changes_to_listed(originals)
  proof listed_blocks_are_told(self, old self, entries, originals, changes)
  if placed.changes is [trim] and entries.all(entry => entry.handle != trim.handle) {
    changes.push(trim)
  }

  Allocation { handle, offset, size, .. } = placed
  Outcome { newcomer: Placement { handle, offset, size }, changes }
}

// A block that's ready to be put in a slot.
data Draft { slot: Size, block: Block }

// Checks the entries in order, and returns the block that each would make. No block moves, so one
// entry can't change the room that another has.
fn ElasticHeap.drafts_for(self, entries: [NewTerms]) -> List<Draft> fails BadEntry {
  claim succeeds == @accepts_first(entries, entries.size)
  claim if fails BadEntry(bad) {
    @accepts_first(entries, bad.position) and not @accepts_first(entries, bad.position + 1)
  }

  claim if succeeds {
    result.size == entries.size and every at, draft in result { @is_draft_of(draft, entries[at]) }
  }

  claim if succeeds { can_install(@ring, result) }

  var drafts = List<Draft>(), listed = Set<Size>()
  for position, entry in entries {
    invariant @accepts_first(entries, position)
    invariant drafts.size == position
      and every at, draft in drafts { @is_draft_of(draft, entries[at]) }
    invariant every slot: Size {
      listed.has(slot) == any draft in drafts { draft.slot == slot }
    }

    invariant can_install(@ring, drafts)

    slot = entry.handle.slot
    if not @has(entry.handle) { fail BadEntry { position, reason: :unknown_block } }
    if not listed.add(slot) { fail BadEntry { position, reason: :repeated } }
    block = revise(@ring.slots[slot].block, entry.request) catch reason {
      fail BadEntry { position, reason }
    }

    drafts.push(Draft { slot, block })
  }

  drafts
}

fn revise(block: Block, request: Request) -> Block fails EntryFault {
  require block.offset >= 0
  claim succeeds
    == (request.is_valid()
      and request.minimum <= block.span()
      and request.largest_in(block.span()) >= block.in_use)
  claim if succeeds { is_revised(result, block, request) }

  terms = Terms.of(request) catch problem { fail EntryFault.bad_request(problem) }
  room = block.span()
  if terms.minimum > room { fail EntryFault.minimum_over_room(room) }
  size = terms.size_within(room)
  if size < block.in_use { fail EntryFault.size_under_mark(size, block.in_use) }
  block.with_terms(terms)
}

// Returns the blocks that these drafts would replace.
fn originals_of(ring: Ring, drafts: [Draft]) -> List<Draft> {
  proved require every draft in drafts { draft.slot < ring.slots.size }
  claim result.size == drafts.size and every at, original in result {
    original.slot == drafts[at].slot and original.block == ring.slots[original.slot].block
  }

  var originals = List<Draft>()
  for draft in drafts {
    originals.push(Draft { ..draft, block: ring.slots[draft.slot].block })
  }

  originals
}

// Puts each draft in its slot. It takes the heap's parts so that it can't see the id, which is how
// `twins_change_terms_alike` in proved.stet knows that the id has no effect on the indexes.
fn install(edit ring: Ring, edit holes: Holes, edit trims: Trims, drafts: [Draft]) {
  proved require can_install(ring, drafts) and is_indexed(ring, holes, trims)
  claim is_installed(ring, old ring, drafts, drafts.size) and is_indexed(ring, holes, trims)

  for done, draft in drafts {
    invariant is_installed(ring, old ring, drafts, done) and is_indexed(ring, holes, trims)

    ring.replace_block(draft.slot, draft.block)
    reindex(ring, edit holes, edit trims, draft.slot)
  }
}

// Returns a change for each listed block whose size isn't its original's, in the list's order.
fn ElasticHeap.changes_to_listed(self, originals: [Draft]) -> List<Resize> {
  proved require every original in originals { @ring.is_owned(original.slot) }
  proved require are_distinct(originals)
  claim @lists_changes(result, originals, originals.size)

  var changes = List<Resize>()
  for done, original in originals {
    invariant @lists_changes(changes, originals, done)

    changes.append(@report_size_change(original.slot, original.block.size))
  }

  changes
}
