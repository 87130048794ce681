// What each failure says when it's printed. BadRequest's messages are in internal/request.stet.

part of elastic

pub NoRoom is Shown {
  fn text(self) -> Text { "there's no room for a block of {@minimum} bytes" }
}

pub UnknownBlock is Shown {
  fn text(self) -> Text { "the handle doesn't name a block in this heap" }
}

pub OutsideBlock is Shown {
  fn text(self) -> Text { "can't mark {@bytes} bytes in a block of {@size}" }
}

pub BadCapacity is Shown {
  fn text(self) -> Text { "a region must have 0 to 2^56 bytes, not {@capacity}" }
}

pub BlockPastEnd is Shown {
  fn text(self) -> Text {
    "the blocks need a region of at least {@smallest_capacity} bytes"
  }
}

pub BadEntry is Shown {
  fn text(self) -> Text { "entry {@position}: {@reason}" }
}

pub EntryFault is Shown {
  fn text(self) -> Text {
    match self {
      :unknown_block => "{UnknownBlock {}}"
      :repeated => "an earlier entry has the same handle"
      :bad_request(problem) => "{problem}"
      :minimum_over_room(room) => "the minimum is more than the block's room of {room} bytes"
      :size_under_mark(size, mark) => "a size of {size} can't hold the {mark} bytes in use"
    }
  }
}
