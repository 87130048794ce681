// A video player whose buffers share one region. After each event it draws the region, with a
// capital letter for a page that's in use, a small one for a spare page and a dot for a free one.

import elastic { ElasticHeap, Handle, Request, Resize }

const page = 4096
const pages = 48

data Buffer { name: Text, offset: Size, size: Size }

type Player { region: List<u8>, heap: ElasticHeap, buffers: Map<Handle, Buffer> = Map() }

fn Player.open(edit self, name: Str, request: Request) -> Handle {
  placed = @heap.allocate(request)
  @buffers[placed.handle] = Buffer { name, offset: placed.offset, size: placed.size }
  @tell_owners(placed.changes)
  @draw("open {name}")
  placed.handle
}

// Marks the bytes first, and only then writes them.
fn Player.fill(edit self, handle: Handle, bytes: Size) {
  @heap.mark_in_use(handle, bytes)
  buffer = @buffers.get(handle) else panic("the heap has just accepted this handle")
  @region[buffer.offset..buffer.offset + bytes].fill(buffer.name[0])
  @draw("fill {buffer.name}")
}

fn Player.close(edit self, handle: Handle) {
  changes = @heap.free(handle)
  buffer = @buffers.swap_remove(handle) else panic("the heap has just accepted this handle")
  @tell_owners(changes)
  @draw("close {buffer.name}")
}

fn Player.tell_owners(edit self, changes: [Resize]) {
  for change in changes {
    edit buffer = @buffers.get(change.handle) else panic("every block belongs to a buffer")
    buffer.size = change.new_size
    Console.print(
      "  {buffer.name} goes from {change.old_size / page} pages to {buffer.size / page}"
    )
  }
}

fn Player.draw(self, event: Str) {
  var picture = List.filled(pages, u8('.'))
  for handle, buffer in @buffers {
    extent = @heap.get(handle) else panic("a buffer's block is freed only when it's closed")
    for at in 0..buffer.size by page {
      picture[(buffer.offset + at) / page] = if at < extent.in_use {
        @region[buffer.offset + at]
      } else {
        buffer.name[0].lower_ascii()
      }
    }
  }

  Console.print("{picture.utf8_lossy()}  {event}")
}

fn in_pages(minimum: Int, preferred: Int, step: Int, value: Int) -> Request {
  Request { minimum: minimum * page, preferred: preferred * page, step: step * page, value }
}

fn main() {
  heap = ElasticHeap.new(pages * page, id: 1)
  var player = Player { region: List.filled(pages * page, 0), heap }
  read_ahead = player.open("Read-ahead", in_pages(8, 28, step: 4, value: 10))
  thumbnails = player.open("Thumbnails", in_pages(4, 20, step: 2, value: 1))
  player.fill(read_ahead, 14 * page)

  // The region is full, and thumbnails are worth the least.
  subtitles = player.open("Subtitles", in_pages(4, 8, step: 1, value: 3))

  // Once the thumbnails use all that they have, the next newcomer has to trim the read-ahead.
  player.fill(thumbnails, 16 * page)
  menu = player.open("Menu", Request.fixed(7 * page))

  player.close(menu)
  player.close(subtitles)
}
