// Fixed-point numbers as a tag holds them: signed, big-endian and 32 bits each.

pub fn encode(numbers: [i32]) -> List<u8> {
  claim result.size == 4 * numbers.size
  claim numbers_in(result) is some(read_back) and read_back == numbers

  var bytes = List<u8>()
  for number in numbers { bytes.put_be32(u32.wrap(number)) }
  bytes
}

// Returns none if the bytes end in the middle of a number.
pub fn decode(bytes: [u8]) -> List<i32>? {
  claim result == numbers_in(bytes)

  if bytes.size % 4 != 0 { return none }
  List.filled_by(bytes.size / 4, at => i32.wrap(bytes.load_be32(4 * at)))
}

pub spec fn numbers_in(bytes: [u8]) -> List<i32>? {
  if bytes.size % 4 != 0 { return none }
  range_list(0, bytes.size / 4).map(at => i32.wrap(big_endian(bytes[4 * at..4 * at + 4])))
}

expect encode([258, -2]) == [0, 0, 1, 2, 0xff, 0xff, 0xff, 0xfe]
expect decode([0, 0, 0, 1, 0]) is none

test "numbers read back" (numbers: List<i32>) { expect decode(encode(numbers)) == numbers }
