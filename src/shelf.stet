// The items that wait on one author's operations.

import sorted { SortedMap }
import ./vector { Counter }

// An item's key is its operation's counter and then a serial number, so that one operation can have
// several items, and they keep their order.
pub type Shelf<Item: Owned> {
  pub readonly items: SortedMap<(Counter, Int), Item>,
  pub readonly next_serial: Int,
}
  claim @items.is_valid()
  claim every entry in @items.entries() { entry.key.1 < @next_serial }

pub Shelf<Item: Copy + Owned> is StandIn {
  fn stand_in(self) -> List<(Counter, Item)> { @items.iter().map((key, item) => (key.0, item)) }

  fn from_stand_in(take items: List<(Counter, Item)>) -> Shelf<Item>? {
    var shelf = Shelf<Item>.new()
    for (counter, item) in take items { shelf.add(counter, item) }
    shelf
  }
}

pub fn Shelf.new() -> Shelf<Item> {
  claim result.items.entries().size == 0

  Shelf { items: SortedMap.new(), next_serial: 0 }
}

pub fn Shelf.add(edit self, counter: Counter, take item: Item) {
  // It never takes another item's place.
  claim @items.size == old @items.size + 1

  _ = @items.put((counter, @next_serial), item)
  @next_serial += 1
}

// The counter of the earliest operation that has an item.
pub fn Shelf.oldest(self) -> Counter? { @items.first()?.key.0 }

// Whether every item's operation is after the first counter, and no later than the second.
pub fn Shelf.is_between(self, after: Counter, through: Counter) -> Bool {
  claim result == every entry in @items.entries() { after < entry.key.0 <= through }

  oldest = @items.first() else return true
  newest = @items.last() else return true
  after < oldest.key.0 and newest.key.0 <= through
}

// Each item's counter, in ascending order.
pub fn Shelf.counters(self) -> List<Counter> { @items.keys().map(key => key.0) }

// Removes and returns the items of the operations up to this counter, oldest first.
pub fn Shelf.take_through(edit self, counter: Counter) -> List<Item> {
  spec before = (old @items).entries()

  claim result.size <= before.size and identical(@items.entries(), before[result.size..])
  claim every i, item in result {
    identical(item, before[i].value) and before[i].key.0 <= counter
  }

  claim every entry in @items.entries() { entry.key.0 > counter }
  claim identical(result, (old self).items_through(counter))
  claim @is_rest_of(old self, counter)

  var taken = List<Item>()
  while @oldest() is some(oldest) and oldest <= counter {
    decreases @items.size

    // The items are in order, so what's taken is the front of the shelf.
    invariant taken.size <= before.size and identical(@items.entries(), before[taken.size..])

    entry = @items.pop_first() else panic("a shelf with an oldest item isn't empty")
    taken.push(entry.value)
  }

  taken
}

pub spec fn Shelf.items_through(self, counter: Int) -> [Item] {
  @items.entries().filter(entry => entry.key.0 <= counter).map(entry => entry.value)
}

// Whether this has just those of an earlier shelf's items that are after the counter.
pub spec fn Shelf.is_rest_of(self, earlier: Shelf<Item>, counter: Int) -> Bool {
  identical(@items.entries(), earlier.items.entries().filter(entry => entry.key.0 > counter))
}

// Whether this has all of an earlier shelf's items, and one more.
pub spec fn Shelf.has_gained(self, earlier: Shelf<Item>, counter: Counter, item: Item) -> Bool {
  @items.size == earlier.items.size + 1
    and identical(@items.get((counter, earlier.next_serial)), some(item))
    and every entry in earlier.items.entries() {
      identical(@items.get(entry.key), some(entry.value))
    }
}
