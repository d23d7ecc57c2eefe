// Lists that are kept oldest first, with at most one item on each day. A transect's surveys are
// one, and its breaks are another.
must only panic explicitly

import ./breaks { Break }
import ./refusal { Refusal }
import ./values { Day, Survey }

pub trait Dated { dated_on(self) -> Day uses nothing }

pub Survey is Dated {
  fn dated_on(self) -> Day { @day }
}

pub Break is Dated {
  fn dated_on(self) -> Day { @day }
}

pub spec fn is_in_order<T: Dated>(items: [T]) -> Bool {
  every j in 0..items.size {
    every i in 0..j { items[i].dated_on() < items[j].dated_on() }
  }
}

pub spec fn has_day<T: Dated>(items: [T], day: Day) -> Bool {
  any item in items { item.dated_on() == day }
}

// An item replaces any other of the same day, so a crew can correct one, or safely send it again.
pub fn put<T: Dated + Equal + Copy>(edit items: List<T>, take item: T, max_size: Size) {
  proved require is_in_order(items) and items.size <= max_size

  claim is_in_order(items) and items.size <= max_size
  claim succeeds == (old items.size < max_size or has_day(old items, item.dated_on()))
  claim if succeeds { items.has(item) } else { identical(items, old items) }
  claim every other: T {
    other.dated_on() == item.dated_on() or items.has(other) == (old items).has(other)
  }

  at = items.partition_point(each => each.dated_on() < item.dated_on())
  if items.get(at)?.dated_on() == item.dated_on() {
    items[at] = item
  } else {
    if items.size >= max_size { fail Refusal.many }
    items.insert(at, item)
  }
}

pub fn remove<T: Dated + Equal>(edit items: List<T>, day: Day) {
  proved require is_in_order(items)

  claim is_in_order(items) and items.size <= old items.size
  claim succeeds == has_day(old items, day)
  claim if fails { identical(items, old items) }
  claim every item: T {
    items.has(item) == (item.dated_on() != day and (old items).has(item))
  }

  at = items.find_where(item => item.dated_on() == day) else fail Refusal.missing
  _ = items.remove(at)
}

// Whether `put` could have built this list.
pub fn is_valid<T: Dated>(items: [T], max_size: Size) -> Bool {
  claim result == (is_in_order(items) and items.size <= max_size)

  items.size <= max_size
    and every i in 1..items.size { items[i - 1].dated_on() < items[i].dated_on() }
}

// The same items make the same list, however they arrived.
pub proof fn only_one_order<T: Dated + Equal>(a: [T], b: [T]) {
  require is_in_order(a), is_in_order(b)
  require every item in a { b.has(item) }
  require every item in b { a.has(item) }

  claim a == b

  if a.size > 0 { only_one_order(a[1..], b[1..]) }
}
