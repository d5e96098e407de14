// What several modules' tests share.
import ./grammar { Deed, Order, Part, Reading }

// The order that stands on the page as these marks.
pub fn order_of(marks: Str) -> Order {
  parts = marks.split(',').map(part => part.words().map(word => copy word))
  var order = Order(parts[0])
  for words in parts[1..] { order.things.push(Part { words, follows_comma: true }) }
  order
}

pub fn deeds_in(reading: Reading) -> List<Deed> { reading.tasks().map(task => task.deed()) }
