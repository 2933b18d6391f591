// Helpers for lists of big integers.

import big { Integer, Nat }

// The same as `number.sign()`, which doesn't claim how it's related to the number's value.
pub fn sign(number: Integer) -> Int {
  claim result == number.value().sign()

  proof number.magnitude.equals_by_value(Nat { limbs: [] })
  number.sign()
}

// Returns the position of the lowest number, or of the first if several are equal.
pub fn find_lowest(numbers: [Integer]) -> Size {
  require numbers.size > 0
  claim result < numbers.size
  claim every number in numbers { numbers[result].value() <= number.value() }

  find_extreme(numbers, -1)
}

// Returns the position of the highest number, or of the first if several are equal.
pub fn find_highest(numbers: [Integer]) -> Size {
  require numbers.size > 0
  claim result < numbers.size
  claim every number in numbers { number.value() <= numbers[result].value() }

  find_extreme(numbers, 1)
}

fn find_extreme(numbers: [Integer], direction: Int) -> Size {
  require numbers.size > 0

  var extreme = 0
  for at, number in numbers {
    if number.compare(numbers[extreme]) == direction { extreme = at }
  }

  extreme
}
