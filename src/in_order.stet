// A queue whose places are reserved in order, and may be filled in any.

// Places are numbered from 0, and `first` is the number of the one at the front.
pub type InOrder<T> { first: Size = 0, places: Deque<T?> = Deque() }

pub fn InOrder.new<T>() -> InOrder<T> { InOrder {} }

pub fn InOrder.size(self) -> Size { @places.size }

pub fn InOrder.reserve(edit self) -> Size {
  @places.push_back(none)
  @first + @places.size - 1
}

pub fn InOrder.fill(edit self, number: Size, take item: T) { @places[number - @first] = item }

pub fn InOrder.is_ready(self) -> Bool { @places.first() is some(some(_)) }

// Returns none if the place at the front hasn't been filled.
pub fn InOrder.pop(edit self) -> T? {
  if not @is_ready() { return none }
  @first += 1
  try @places.pop_front()
}

test "items come out in the order of their places" {
  var queue = InOrder<Text>.new()
  (a, b) = (queue.reserve(), queue.reserve())
  queue.fill(b, "b")
  expect queue.pop() is none
  queue.fill(a, "a")
  expect queue.pop() == "a"
  queue.fill(queue.reserve(), "c")
  expect [queue.pop(), queue.pop(), queue.pop()] == ["b", "c", none]
}
