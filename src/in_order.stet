// A queue whose places are reserved in order, and may be filled in any.

// Places are numbered from 0, and `first` is the number of the one at the front.
pub type InOrder<T> {
  pub readonly first: Size = 0,
  places: Deque<T?> = Deque(),
  pub readonly history: ProofOnly<List<T?>> = proof_only([]),  // every place so far, by its number
}
  claim @first <= @history.size and identical(@places.items(), @history[@first..])
  claim every number in 0..@first { @history[number] is not none }

pub fn InOrder.new<T>() -> InOrder<T> { InOrder {} }

pub fn InOrder.size(self) -> Size { @places.size }

pub fn InOrder.reserve(edit self) -> Size {
  claim result == old @history.size and identical(@history, old @history + [none])
  claim @first == old @first

  @places.push_back(none)
  @history = proof_only(@history + [none])
  @first + @places.size - 1
}

// A place can only be filled once.
pub fn InOrder.fill(edit self, number: Size, take item: T) {
  claim (old @history).get(number) is some(none) and @first == old @first
  claim identical(@history, (old @history).with_item_at(number, some(item)))

  if @places[number - @first] is not none { panic("a place is filled by just one job") }
  @history = proof_only(@history.with_item_at(number, some(item)))
  @places[number - @first] = item
}

pub fn InOrder.is_ready(self) -> Bool { @places.first() is some(some(_)) }

// Returns none if the place at the front hasn't been filled.
pub fn InOrder.pop(edit self) -> T? {
  claim identical(@history, old @history) and @first == old @first + Int(result is not none)
  claim identical(result, @history.get(old @first) else none)

  if not @is_ready() { return none }
  @first += 1
  try @places.pop_front()
}

test "items come out in the order of their places" {
  var queue = InOrder<Text>.new()
  (a, b) = (queue.reserve(), queue.reserve())
  queue.fill(b, "b")
  expect queue.pop() is none
  queue.fill(a, "a")
  expect queue.pop() == "a"
  queue.fill(queue.reserve(), "c")
  expect [queue.pop(), queue.pop(), queue.pop()] == ["b", "c", none]
}
