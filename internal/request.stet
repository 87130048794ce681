// What an owner asks for, and the checks that it has to pass on the way in.

must only panic explicitly

// All sizes are in bytes. The block's size will always be `minimum` plus a whole number of steps,
// and at most `preferred`. `value` is what each of those steps is worth, in any unit that all of a
// heap's owners share.
pub data Request { minimum: Int, preferred: Int, step: Int, value: Int }

// Asks for a block that never changes size.
pub fn Request.fixed(size: Int) -> Request {
  claim every other: Int { result.allows(other) == (other == size) }
  claim result.is_valid() == (size >= 1)

  Request { minimum: size, preferred: size, step: 1, value: 0 }
}

pub spec fn Request.is_valid(self) -> Bool {
  1 <= @minimum <= @preferred and @step >= 1 and @value >= 0
}

pub spec fn Request.allows(self, size: Int) -> Bool {
  @step >= 1 and @minimum <= size <= @preferred and (size - @minimum) % @step == 0
}

// The largest size that a valid request allows in this much room, if its minimum fits.
pub spec fn Request.largest_in(self, room: Int) -> Int {
  most = min(room, @preferred)
  if @step >= 1 { most - (most - @minimum) % @step } else { 0 }
}

// Says that this is the other request, with its preferred size rounded down to a whole step.
pub spec fn Request.is_rounded_from(self, other: Request) -> Bool {
  self == Request { ..other, preferred: @preferred }
    and other.allows(@preferred)
    and @preferred + @step > other.preferred
}

pub type BadRequest = minimum_below_one | preferred_below_minimum | step_below_one | negative_value

pub BadRequest is Shown {
  fn text(self) -> Text {
    match self {
      :minimum_below_one => "a block's minimum must be at least one byte"
      :preferred_below_minimum => "a block's preferred size can't be less than its minimum"
      :step_below_one => "a block's step must be at least one byte"
      :negative_value => "a step's value can't be negative"
    }
  }
}

// A request that has passed its checks. `largest` is the last whole step within `preferred`.
pub type Terms {
  pub readonly minimum: Int,
  pub readonly largest: Int,
  pub readonly step: Int,
  pub readonly value: Int,
}
  claim 1 <= @minimum <= @largest and @step >= 1 and @value >= 0
  claim (@largest - @minimum) % @step == 0

pub fn Terms.of(request: Request) -> Terms fails BadRequest {
  claim succeeds == request.is_valid()
  claim if succeeds {
    result.minimum == request.minimum
      and result.step == request.step
      and result.value == request.value
      and result.largest <= request.preferred < result.largest + request.step
  }

  Request { minimum, preferred, step, value } = request
  if minimum < 1 { fail :minimum_below_one }
  if preferred < minimum { fail :preferred_below_minimum }
  if step < 1 { fail :step_below_one }
  if value < 0 { fail :negative_value }
  Terms { minimum, largest: preferred - (preferred - minimum) % step, step, value }
}

pub spec fn Terms.allows(self, size: Int) -> Bool {
  @minimum <= size <= @largest and (size - @minimum) % @step == 0
}

// Says that every size of these terms that fits in `room` fits in `other` too.
pub spec fn Terms.is_no_better(self, room: Int, other: Int) -> Bool {
  every size: Size {
    if @allows(size) and size <= room { size <= other }
  }
}

// Returns the largest size that these terms allow in this much room.
pub fn Terms.size_within(self, room: Size) -> Size {
  require room >= @minimum
  claim @allows(result) and result <= room
  claim result == @largest or result + @step > room
  claim @is_no_better(room, result)

  if room >= @largest { @largest } else { room - (room - @minimum) % @step }
}

// Returns the smallest size that these terms allow that has this many bytes.
pub fn Terms.size_holding(self, bytes: Size) -> Int {
  require bytes <= @largest
  claim @allows(result) and result >= bytes
  claim result == @minimum or result - @step < bytes

  if bytes <= @minimum { @minimum } else { bytes + (@largest - bytes) % @step }
}
