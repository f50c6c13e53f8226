// A word for claims and proofs about any list.

pub spec fn but_last<T: Exact>(items: [T]) -> [T] { items[..max(items.size - 1, 0)] }
