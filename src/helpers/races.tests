// Makes several calls at once, in every order.
import tasks

// Has the test run once for each order of the numbers from 0 up to `count`.
pub fn each_order(count: Int) -> List<Int> {
  var left = List.filled_by(count, i => Int(i)), order = List<Int>()
  while not left.is_empty() { order.push(left.remove(each(0..left.size))) }
  order
}

// Starts the calls in this order, without waiting for any. Returns their replies by number.
pub fn race<T: Copy + Owned>(order: [Int], call: fn(Int) -> T) -> List<T> {
  replies = tasks.map_index(order.size, at => (order[at], call(order[at])))
  replies.sorted_by(((number, _)) => number).map(((_, reply)) => reply)
}
