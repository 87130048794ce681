// A list that gives memory back as it shrinks.
//
// An index has hundreds of lists, and all of a heap's blocks may pass through each in turn. Plain
// Lists would each keep room for them all.

must only panic explicitly

// `peak` is the most items that it has had since it last gave memory back.
pub type Pile<T: Owned> { pub items: List<T>, peak: Size }

pub fn Pile.new() -> Pile<T> { Pile { items: [], peak: 0 } }

// Removes the last item. Once fewer than half are left, by more than `slack`, it frees the spare
// room. The pops that got it there have paid for moving the rest.
pub inline fn Pile.pop(edit self, slack: Size = 0) -> T? {
  @peak = max(@peak, @items.size)
  last = @items.pop()
  if @peak > 2 * @items.size + slack {
    @items.shrink_to_fit()
    @peak = @items.size
  }

  last
}
