// A first-in, first-out queue whose contents claims can talk about. The library's Queue does the
// work, but it has no claims. `items` isn't built into the program, so it costs nothing.
import shared_state { Queue, Visitor }

pub type Fifo<T: Copy + Owned> { queue: Queue<T>, pub readonly items: ProofOnly<List<T>> }
  claim @queue.size() == @items.size
  claim every i: Int { identical(@queue.get(i), @items.get(i)) }

pub fn Fifo.new<T: Copy + Owned>() -> Fifo<T> {
  claim result.items.is_empty()

  Fifo { queue: Queue(), items: proof_only([]) }
}

pub fn Fifo.visit(edit self, edit visitor: Visitor) {
  claim identical(@items, old @items)

  @queue.visit(edit visitor)
}

pub fn Fifo.size(self) -> Size {
  claim result == @items.size

  @queue.size()
}

pub fn Fifo.get(self, index: Int) -> read T? {
  claim identical(result, @items.get(index))

  @queue.get(index)
}

pub fn Fifo.push_back(edit self, take item: T) {
  claim identical(@items, old @items + [item])

  @items = proof_only(@items + [item])
  @queue.push_back(item)
}

pub fn Fifo.pop_front(edit self) -> ignorable T? {
  claim identical(result, (old @items).first())
  claim identical(@items, (old @items)[min(1, old @items.size)..])

  if @queue.is_empty() { return none }
  spec before = @queue
  spec had = @items
  first = @queue.pop_front()

  // The queue's positions wrap around, so the highest index takes the place of the lowest.
  prove every i: Int { i == -1 or identical(@queue.get(i), before.get(i +% 1)) }
  prove @queue.get(-1) is none
  prove every i: Int { i == -1 or identical(@queue.get(i), had.get(i +% 1)) }
  prove every i: Int { i == -1 or identical(had[1..].get(i), had.get(i +% 1)) }
  @items = proof_only(@items[1..])
  first
}

// Returns the items that pass the test, from the front to the back.
pub fn Fifo.filter(self, keep: fn(T) -> Bool) -> List<T> {
  claim identical(result, @items.filter(keep))

  var kept = List<T>()
  @queue.each(item => if keep(item) { kept.push(item) })
  kept
}
