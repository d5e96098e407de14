// What several modules' tests share.
import ./grammar { Deed, Order, Reading }
import ./punctuation

// The order that stands on the page as these marks.
pub fn order_of(marks: Str) -> Order {
  [order] = punctuation.orders_in(marks) else panic("that isn't one order")
  order
}

pub fn deeds_in(reading: Reading) -> List<Deed> { reading.tasks().map(task => task.deed()) }
