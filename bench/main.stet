// Times the heap as its blocks come and go. The arguments are the numbers of blocks to try.
//
// A round frees a random block, allocates another and marks some of it.

import elastic { ElasticHeap, Handle, NewTerms, Request }
import random { Rng }

const rounds = 200_000

// `player` has three kinds of buffer, and in `varied` hardly any two requests are alike.
type Mix = player | varied

table Pressure | percent_of_preferred: Int {
  roomy        | 200
  crowded      | 60
  starved      | 30
}

// Small numbers are as likely as large ones.
fn any_magnitude(edit rng: Rng, bits: Int) -> Int { rng.between(1, 2 << rng.below(bits)) }

fn Mix.draw(self, edit rng: Rng) -> Request {
  (minimum, step, value) = match self {
    :player => [(1 << 20, 1 << 18, 40), (1 << 14, 1 << 12, 3), (1 << 17, 1 << 16, 5)][rng.below(3)]
    :varied => (any_magnitude(edit rng, 16), any_magnitude(edit rng, 14), rng.between(1, 1000))
  }

  Request { minimum, preferred: minimum + rng.below(32) * step, step, value }
}

type Run { heap: ElasticHeap, handles: List<Handle?>, trims: Int = 0, refusals: Int = 0 }

fn Run.replace_block(edit self, at: Size, request: Request) {
  if @handles[at].take() is some(handle) { _ = @heap.free(handle) }
  placed = @heap.allocate(request) catch elastic.NoRoom(_) {
    @refusals += 1
    return
  }

  @heap.mark_in_use(placed.handle, placed.size / 4)
  @handles[at] = placed.handle
  @trims += placed.changes.size
}

fn measure(mix: Mix, pressure: Pressure, blocks: Size) -> Text {
  var rng = random.new(1)
  requests = List.filled_by(blocks, _ => mix.draw(edit rng))
  turnover = List.filled_by(rounds, _ => (rng.below(blocks), mix.draw(edit rng)))
  capacity = requests.sum(request => request.preferred) * pressure.percent_of_preferred / 100
  var run = Run { heap: ElasticHeap.new(capacity, id: 1), handles: List.filled(blocks, none) }
  for at, request in requests { run.replace_block(at, request) }

  (run.trims, run.refusals) = (0, 0)
  start = Clock.monotonic()
  for (at, request) in turnover { run.replace_block(at, request) }
  nanoseconds = (Clock.monotonic() - start).micros() * 1000 / rounds
  "{nanoseconds} ns a round, {run.trims * 100 / rounds}% trim, {run.refusals * 100 / rounds}% refused"
}

// The index of tails can skip a group only if a mix of its best traits would lose too much. Here
// one kind has the cheaper steps and the other has the longer, so it can skip none.
fn measure_full_search(blocks: Size) -> Text {
  kinds = [
    Request { minimum: 4096, preferred: 28_672, step: 4096, value: 3 },
    Request { minimum: 4096, preferred: 28_672, step: 6144, value: 5 },
  ]

  var heap = ElasticHeap.new(blocks * 28_672, id: 1)
  for at in 0..blocks { _ = heap.allocate(kinds[at % 2]) }

  // The first trim builds the index, so it's left out of the average.
  (newcomer, trims) = (Request.fixed(6144), 200)
  _ = heap.free(heap.allocate(newcomer).handle)
  start = Clock.monotonic()
  for _ in 0..trims { _ = heap.free(heap.allocate(newcomer).handle) }
  "{(Clock.monotonic() - start).micros() * 1000 / trims} ns to trim and grow back"
}

// A trim has to bring the index of tails up to date, and an average hides that. The first trim here
// finds every block new, and the others find every block changed.
fn measure_single_trims(blocks: Size) -> Text {
  var heap = ElasticHeap.new(blocks * 64, id: 1), rng = random.new(1)
  request = Request { minimum: 8, preferred: 64, step: 8, value: 1 }
  var handles = List.filled_by(blocks, _ => heap.allocate(request).handle)

  first = microseconds_to_trim(edit heap)
  for handle in handles { heap.mark_in_use(handle, 16) }
  in_order = microseconds_to_trim(edit heap)

  // The trim visits blocks in the order that they changed, so this one jumps about in memory.
  rng.shuffle(edit handles)
  for handle in handles { heap.mark_in_use(handle, 24) }
  shuffled = microseconds_to_trim(edit heap)
  "{first} us at first, {in_order} us after marks in order, {shuffled} us after shuffled marks"
}

fn microseconds_to_trim(edit heap: ElasticHeap) -> Int {
  start = Clock.monotonic()
  placed = heap.allocate(Request.fixed(8))
  elapsed = Clock.monotonic() - start
  if placed.changes.is_empty() { panic("the heap is full, so somebody must be trimmed") }
  elapsed.micros()
}

// Each block is listed once, in a random order, and gives up half of its bytes.
fn measure_new_terms(blocks: Size, list_size: Size) -> Text {
  var heap = ElasticHeap.new(blocks * 16, id: 1), rng = random.new(1)
  handles = List.filled_by(blocks, _ => heap.allocate(Request.fixed(16)).handle)
  var entries = handles.map(handle => NewTerms { handle, request: Request.fixed(8) })
  rng.shuffle(edit entries)

  // A small heap needs many passes to be timed, and each undoes the last.
  passes = rounds.ceil_div(blocks)
  start = Clock.monotonic()
  for _ in 0..passes {
    for list in entries.chunks(list_size) { _ = heap.change_terms(list) }
    for edit entry in entries { entry.request = Request.fixed(24 - entry.request.minimum) }
  }

  "{(Clock.monotonic() - start).micros() * 1000 / (passes * blocks)} ns an entry"
}

// The region's end moves out and back, behind a heap that's full.
fn measure_resize(blocks: Size) -> Text {
  var heap = ElasticHeap.new(blocks * 16, id: 1)
  for _ in 0..blocks { _ = heap.allocate(Request.fixed(16)) }

  start = Clock.monotonic()
  for added in 1..=rounds {
    _ = heap.resize(blocks * 16 + added)
    _ = heap.resize(blocks * 16)
  }

  "{(Clock.monotonic() - start).micros() * 1000 / (2 * rounds)} ns a call"
}

fn main() -> u8 {
  for argument in Env.args() {
    if argument.to_int() is some(blocks) and blocks >= 1 {
      for mix in Mix.all {
        for pressure in Pressure.all {
          Console.print("{blocks} blocks, {mix}, {pressure}: {measure(mix, pressure, blocks)}")
        }
      }

      Console.print("{blocks} blocks, average full search: {measure_full_search(blocks)}")
      Console.print("{blocks} blocks, single trims: {measure_single_trims(blocks)}")
      for size in [1, blocks] {
        Console.print("{blocks} blocks, new terms for {size}: {measure_new_terms(blocks, size)}")
      }

      Console.print("{blocks} blocks, resize: {measure_resize(blocks)}")
    } else {
      Log.line("each argument must be a number of blocks")
      return 2
    }
  }

  0
}
