// Runs the heap beside a plain model that's written from the spec, and shares no code with it.
//
// The model learns of offsets and sizes only from what the calls return, as an owner would. Where
// the rules leave a choice, it checks that the heap's choice is a permitted one, and follows it.

import random { Rng }

data Owner { handle: Handle, request: Request, offset: Int, size: Int, in_use: Int = 0 }

// The owners are in the order of their offsets.
type World { heap: ElasticHeap, capacity: Int, owners: List<Owner> = [], freed: List<Handle> = [] }

fn World.new(capacity: Size, id: Int, scan_limit: Size) -> World {
  World { heap: ElasticHeap.with_scan_limit(capacity, id, scan_limit), capacity }
}

// Where the block at this position starts, or the region's end if it's past the last block.
fn World.start_of(self, at: Int) -> Int { @owners.get(at)?.offset else @capacity }

fn World.holes(self) -> List<Int> {
  var holes: List<Int> = [@start_of(0)]
  for at, owner in @owners { holes.push(@start_of(at + 1) - owner.offset - owner.size) }
  holes
}

fn World.layout(self) -> List<(Int, Int)> { @owners.map(owner => (owner.offset, owner.size)) }

fn size_in(request: Request, room: Int) -> Int {
  var size = request.minimum
  while size + request.step <= min(room, request.preferred) { size += request.step }
  size
}

fn World.position_of(self, handle: Handle) -> Int {
  @owners.find_where(owner => owner.handle == handle) else panic("nobody owns that block")
}

fn World.apply(edit self, changes: [Resize]) {
  for change in changes {
    at = @position_of(change.handle)
    expect change.old_size == @owners[at].size and change.new_size != change.old_size
    @owners[at].size = change.new_size
  }
}

// Takes steps off a block one at a time until `need` bytes fit behind it. Returns the size that's
// left and the value that's lost.
fn World.trim_of(self, at: Int, need: Int) -> (Int, Int)? {
  owner = @owners[at]
  var size = owner.size, loss = 0
  while @start_of(at + 1) - owner.offset - size < need {
    size -= owner.request.step
    loss += owner.request.value
    if size < owner.request.minimum or size < owner.in_use { return none }
  }

  (size, loss)
}

fn World.least_loss(self, need: Int) -> Int? {
  var losses = List<Int>()
  for at in 0..@owners.size {
    if @trim_of(at, need) is some((_, loss)) { losses.push(loss) }
  }

  losses.min()
}

fn World.has_room_for(self, need: Int) -> Bool {
  @holes().any(hole => hole >= need) or @least_loss(need) is not none
}

fn World.allocate(edit self, request: Request) {
  if @has_room_for(request.minimum) {
    @admit(request, @heap.allocate(request))
  } else {
    expect @heap.allocate(request) fails NoRoom { .. }
  }
}

fn World.admit(edit self, request: Request, placed: Allocation) {
  if @holes().any(hole => hole >= request.minimum) {
    expect placed.changes == []
  } else {
    expect placed.changes is [change]
      and @trim_of(@position_of(change.handle), request.minimum) is some((size, loss))
      and change.new_size == size
      and loss == @least_loss(request.minimum)
  }

  @apply(placed.changes)
  holes = @holes().filter(hole => hole >= request.minimum)
  at = @owners.count(owner => owner.offset < placed.offset)
  expect placed.offset == @start_of(at) - @holes()[at]
  expect placed.size == holes.map(hole => size_in(request, hole)).max()
  expect holes.filter(hole => hole >= placed.size).min() is some(tightest)
    and @holes()[at] <= tightest + tightest / 8

  expect not @freed.has(placed.handle) and @owners.all(owner => owner.handle != placed.handle)
  owner = Owner { handle: placed.handle, request, offset: placed.offset, size: placed.size }
  @owners.insert(at, owner)
}

fn World.free(edit self, at: Int) {
  handle = @owners.remove(at).handle
  changes = @heap.free(handle)
  expect changes.all(change => change.new_size > change.old_size)
  @apply(changes)
  @freed.push(handle)
}

fn World.mark(edit self, at: Int, bytes: Int) {
  if bytes > @owners[at].size {
    expect @heap.mark_in_use(@owners[at].handle, bytes) fails OutsideBlock { .. }
  } else {
    @heap.mark_in_use(@owners[at].handle, bytes)
    @owners[at].in_use = bytes
  }
}

fn World.room_of(self, at: Int) -> Int { @start_of(at + 1) - @owners[at].offset }

fn flaw_in(request: Request) -> BadRequest? {
  if request.minimum < 1 { return :minimum_below_one }
  if request.preferred < request.minimum { return :preferred_below_minimum }
  if request.step < 1 { return :step_below_one }
  if request.value < 0 { :negative_value } else { none }
}

fn World.fault_in(self, entry: NewTerms, earlier: [NewTerms]) -> EntryFault? {
  NewTerms { handle, request } = entry
  at = @owners.find_where(owner => owner.handle == handle) else return :unknown_block
  if earlier.any(other => other.handle == handle) { return :repeated }
  if flaw_in(request) is some(flaw) { return :bad_request(flaw) }
  if request.minimum > @room_of(at) { return :minimum_over_room(@room_of(at)) }
  (size, mark) = (size_in(request, @room_of(at)), @owners[at].in_use)
  if size < mark { :size_under_mark(size, mark) } else { none }
}

fn World.change_terms(edit self, entries: [NewTerms], newcomer: Request? = none) {
  for position, entry in entries {
    if @fault_in(entry, entries[..position]) is some(reason) {
      expect @heap.change_terms(entries, newcomer) fails BadEntry { position: at, reason: given }
        and (at, given) == (position, reason)
      return
    }
  }

  if newcomer is some(request) and flaw_in(request) is some(flaw) {
    expect @heap.change_terms(entries, request) fails BadRequest(given) and given == flaw
    return
  }

  before = copy @owners
  for entry in entries {
    at = @position_of(entry.handle)
    @owners[at].request = entry.request
    @owners[at].size = size_in(entry.request, @room_of(at))
  }

  if newcomer is some(request) and not @has_room_for(request.minimum) {
    expect @heap.change_terms(entries, request) fails NoRoom { .. }
    @owners = before
    return
  }

  outcome = @heap.change_terms(entries, newcomer)
  expect (outcome.newcomer is none) == (newcomer is none)
  if newcomer is some(request) and outcome.newcomer is some(Placement { handle, offset, size }) {
    // A trim may cancel out in the changes, but the newcomer starts where the trimmed block ends.
    trims = @owners
      .filter(owner => owner.offset < offset < owner.offset + owner.size)
      .map(owner => {
        Resize { handle: owner.handle, old_size: owner.size, new_size: offset - owner.offset }
      })

    @admit(request, Allocation { handle, offset, size, changes: trims })
  }

  expect outcome.changes == @expected_changes(before, listed: entries.map(entry => entry.handle))
}

// One change for each block whose size isn't what it was, with the listed blocks first.
fn World.expected_changes(self, before: [Owner], listed: [Handle]) -> List<Resize> {
  changes = before.filter_map(was => {
    new_size = @owners[@position_of(was.handle)].size
    if new_size == was.size {
      none
    } else {
      Resize { handle: was.handle, old_size: was.size, new_size }
    }
  })

  changes.sorted_by(change => listed.find(change.handle) else listed.size)
}

fn World.resize(edit self, capacity: Int) {
  if capacity < 0 or capacity > 1 << 56 {
    expect @heap.resize(capacity) fails BadCapacity { capacity: given } and given == capacity
    return
  }

  needed = @owners.map(owner => owner.offset + owner.size).max() else 0
  if capacity < needed {
    expect @heap.resize(capacity) fails BlockPastEnd { smallest_capacity }
      and smallest_capacity == needed
    return
  }

  changes = @heap.resize(capacity)
  expect changes.all(change => change.new_size > change.old_size)
  @apply(changes)
  @capacity = capacity
}

// Every handle that the heap has given out, whether or not it's been freed.
fn World.handles(self) -> List<Handle> { @owners.map(owner => owner.handle) + @freed }

fn World.expect_unknown(edit self, handle: Handle, bytes: Int) {
  expect @heap.free(handle) fails UnknownBlock {}
  expect @heap.mark_in_use(handle, bytes) fails UnknownBlock {}
  expect @heap.get(handle) is none and not @heap.has(handle)
  expect @heap.request_of(handle) is none
  expect @heap.change_terms([NewTerms { handle, request: Request.fixed(bytes) }]) fails BadEntry {
    position: 0,
    reason: :unknown_block,
  }
}

fn World.expect_rules(self) {
  expect @heap.capacity == @capacity

  // No block overlaps another or leaves the region.
  expect @holes().all(hole => hole >= 0)
  for at, owner in @owners {
    // Its owner knows where it is, and it's as many whole steps as it wants and has room for.
    Owner { handle, request, offset, size, in_use } = owner
    expect @heap.get(handle) == Extent { offset, size, in_use }
    expect size == size_in(request, @start_of(at + 1) - offset)
    expect in_use <= size
    expect @heap.request_of(handle)
      == Request { ..request, preferred: size_in(request, request.preferred) }
  }
}

// The numbers are small, so that exact fits and ties are common.
type Small = Int where 0 <= it <= 12
data Wish { minimum: Small, spare: u8, step: Small, value: Small }

fn Wish.request(self) -> Request {
  Request {
    minimum: @minimum + 1,
    preferred: @minimum + 1 + @spare,
    step: @step + 1,
    value: @value,
  }
}

// A u8 picks one of the blocks.
type Step =
  | allocate(Wish)
  | free(u8)
  | mark(u8, u8)
  | use_freed(u8)
  | change_terms(List<(u8, Wish)>, Wish?)
  | resize(u8)
  | resize_to_any(Int)

fn World.take_step(edit self, step: Step) {
  match step {
    :allocate(wish) => @allocate(wish.request())
    :free(pick) => if not @owners.is_empty() { @free(Int(pick) % @owners.size) }
    :mark(pick, bytes) => if not @owners.is_empty() { @mark(Int(pick) % @owners.size, bytes) }
    :use_freed(pick) => if not @freed.is_empty() {
      @expect_unknown(@freed[Int(pick) % @freed.size], bytes: 0)
    }
    :change_terms(picks, newcomer) => if not @owners.is_empty() {
      entries = picks.map(((pick, wish)) => {
        NewTerms { handle: @owners[Int(pick) % @owners.size].handle, request: wish.request() }
      })

      @change_terms(entries, newcomer.map(wish => wish.request()))
    }
    :resize(capacity) => @resize(capacity)
    :resize_to_any(capacity) => @resize(capacity)
  }

  @expect_rules()
}

test "a small heap keeps the rules through any calls" (
  capacity: u8,
  scan_limit: Small,
  steps: List<Step>,
) {
  var world = World.new(capacity, id: 1, scan_limit: scan_limit)
  for step in steps { world.take_step(step) }
}

test "a heap refuses every handle of a heap with another id, whatever both have been through" (
  id: Int,
  other_id: Int,
  other_steps: List<Step>,
  steps: List<Step>,
  bytes: Int,
) {
  if id == other_id { return }
  var other = World.new(200, other_id, scan_limit: 4), world = World.new(200, id, scan_limit: 4)
  for step in other_steps { other.take_step(step) }

  for step in steps {
    world.take_step(step)
    for foreign in other.handles() {
      world.expect_unknown(foreign, bytes)
      expect not world.handles().has(foreign)
    }

    world.expect_rules()
  }
}

test "the same calls give the same offsets and sizes, whatever the id" (
  id: Int,
  other_id: Int,
  scan_limit: Small,
  steps: List<Step>,
) {
  var world = World.new(200, id, scan_limit), twin = World.new(200, other_id, scan_limit)
  for step in steps {
    world.take_step(step)
    twin.take_step(step)
    expect world.layout() == twin.layout()
  }
}

// A world that's given random calls. `scale` bounds the minimums, steps and values in them.
type Crowd { world: World, rng: Rng, scale: Int }

fn Crowd.new(scale: Int, capacity: Size, scan_limit: Size) -> Crowd {
  Crowd { world: World.new(capacity, id: 1, scan_limit: scan_limit), rng: random.new(scale), scale }
}

fn Crowd.expect_rules_through<E>(edit self, calls: Size, make_call: fn(edit Crowd) fails E) {
  for _ in 0..calls {
    make_call(edit self)
    @world.expect_rules()
  }
}

fn Crowd.any_owner(edit self) -> Int { @rng.below(@world.owners.size) }

fn Crowd.allocate_any(edit self) { @world.allocate(any_request(edit @rng, @scale)) }

fn Crowd.free_any(edit self) { @world.free(@any_owner()) }

// The mark may go up to `overshoot` bytes past the block's end.
fn Crowd.mark_some(edit self, at: Int, overshoot: Int = 0) {
  @world.mark(at, @rng.between(0, @world.owners[at].size + overshoot))
}

fn Crowd.change_any_terms(edit self) {
  handles = @world.owners.map(owner => owner.handle) + @world.freed.last_items(1)
  entries = List.filled_by(@rng.below(5), _ => NewTerms {
    handle: handles[@rng.below(handles.size)],
    request: any_dubious_request(edit @rng, @scale),
  })

  newcomer = if @rng.chance(0.4) { any_dubious_request(edit @rng, 2 * @scale) } else { none }
  @world.change_terms(entries, newcomer)
}

fn any_request(edit rng: Rng, scale: Int) -> Request {
  minimum = rng.between(1, scale)
  step = rng.between(1, scale)
  Request { minimum, preferred: minimum + rng.below(6 * step), step, value: rng.below(scale) }
}

// Now and then, one or more of its numbers are out of range.
fn any_dubious_request(edit rng: Rng, scale: Int) -> Request {
  var request = any_request(edit rng, scale)
  if rng.chance(0.02) { request.minimum = 0 }
  if rng.chance(0.02) { request.preferred = request.minimum - 1 }
  if rng.chance(0.02) { request.step = 0 }
  if rng.chance(0.02) { request.value = -1 }
  request
}

fn Crowd.come_or_go(edit self) {
  if @world.owners.is_empty() or @rng.chance(0.5) {
    @allocate_any()
  } else if @rng.chance(0.3) {
    @mark_some(@any_owner(), overshoot: 1)
  } else {
    @free_any()
  }
}

test "a crowded heap keeps the rules through a long run" {
  scale = each(4, 40, 1000)
  var crowd = Crowd.new(scale, capacity: scale * 60, scan_limit: each(0, 30, 1000))
  crowd.expect_rules_through(1500, Crowd.come_or_go)

  while not crowd.world.owners.is_empty() { crowd.free_any() }
  crowd.world.allocate(Request.fixed(crowd.world.capacity))
}

fn Crowd.often_change_terms(edit self) {
  if @world.owners.is_empty() or @rng.chance(0.2) {
    @allocate_any()
  } else if @rng.chance(0.1) {
    @mark_some(@any_owner())
  } else if @rng.chance(0.25) {
    @free_any()
  } else {
    @change_any_terms()
  }
}

test "a crowded heap keeps the rules while its blocks' terms keep changing" {
  scale = each(4, 40, 1000)
  var crowd = Crowd.new(scale, capacity: scale * 30, scan_limit: each(0, 1000))
  crowd.expect_rules_through(2000, Crowd.often_change_terms)
}

fn Crowd.often_move_the_end(edit self) {
  if @rng.chance(0.3) {
    // Small moves change the last hole by less than a step, and with it what a trim there loses.
    @world.resize(@rng.between(max(@world.capacity - @scale, 0), @world.capacity + @scale))
  } else if @world.owners.is_empty() or @rng.chance(0.6) {
    @allocate_any()
  } else {
    at = if @rng.chance(0.5) { @world.owners.size - 1 } else { @any_owner() }
    handle = @world.owners[at].handle
    match @rng.below(4) {
      0 => @mark_some(at)
      1 => @world.change_terms([NewTerms { handle, request: any_request(edit @rng, @scale) }])
      else => @world.free(at)
    }
  }
}

test "a crowded heap keeps the rules while its region's end keeps moving" {
  var crowd = Crowd.new(each(4, 40, 1000), capacity: 0, scan_limit: each(0, 1000))
  crowd.expect_rules_through(2000, Crowd.often_move_the_end)
}

test "a steady turnover of blocks needs no more bookkeeping" {
  var heap = ElasticHeap.with_scan_limit(100, id: 1, scan_limit: 0)
  _ = heap.allocate(Request { minimum: 10, preferred: 100, step: 1, value: 1 })
  _ = heap.allocate(Request.fixed(50))
  for _ in 0..1000 { _ = heap.free(heap.allocate(Request.fixed(5)).handle) }
  expect heap.ring.slots.size == 4 and heap.trims.stale.size <= 4
}
