// Keeps one person from taking every connection. The listener can't, since through a tunnel they
// all come from the same address.
import ./words { Id }

pub shared port Seats = Seating { reserve, release }

// A connection holds one from when it signs in until it ends, however it ends.
pub unique type Seat { name: Id, number: u64 } cleanup Seats.release(name, number)

pub type Seating { max_per_name: Int, last_number: u64 = 0, taken: Map<Id, Set<u64>> = Map() }
  claim every _, numbers in @taken { numbers.size <= @max_per_name }
  claim @max_per_name >= 1

pub fn Seating.new(max_connections: Int) -> Seating {
  Seating { max_per_name: max(max_connections / 2, 1) }
}

pub fn Seating.reserve(edit self, name: Id) -> Seat? {
  edit numbers = @taken.get_or_insert(name, Set())
  if numbers.size >= @max_per_name { return none }
  @last_number = @last_number +% 1
  numbers.add(@last_number)
  Seat { name, number: @last_number }
}

pub fn Seating.release(edit self, name: Id, number: u64) {
  if edit @taken.get(name) is some(numbers) { numbers.swap_remove(number) }
}
