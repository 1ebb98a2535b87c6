part of format

// A count is never more than the bytes of its items.
pub proof fn each_takes_a_byte<T: Exact>(items: [T], bytes_of: fn(T) -> List<u8>) {
  require every item in items { bytes_of(item).size >= 1 }
  decreases items.size

  claim items.flat_map(bytes_of).size >= items.size

  if items.size > 0 { each_takes_a_byte(items[..items.size - 1], bytes_of) }
}

pub proof fn sides_take_bytes(parts: [Fare]) {
  claim first_parts_bytes(parts, parts.size).size >= parts.size

  each_takes_a_byte(range_list(0, parts.size), at => part_bytes(parts, at))
}

pub proof fn corrections_take_bytes(group: Group) {
  claim first_corrections_bytes(group, group.corrections.size).size >= group.corrections.size

  each_takes_a_byte(range_list(0, group.corrections.size), at => correction_bytes(group, at))
}

// What follows the first items of a list is the next item.
pub proof fn next_part(parts: [Fare], done: Int, whole: [u8], head: [u8], rest: [u8]) {
  require 0 <= done < parts.size
  require whole.starts_with(head + first_parts_bytes(parts, parts.size))
  require whole == head + first_parts_bytes(parts, done) + rest

  claim rest.starts_with(part_bytes(parts, done))
  claim first_parts_bytes(parts, done + 1)
    == first_parts_bytes(parts, done) + part_bytes(parts, done)

  next_item(parts.size, at => part_bytes(parts, at), done, whole, head, rest)
}

pub proof fn next_correction(group: Group, done: Int, whole: [u8], head: [u8], rest: [u8]) {
  require 0 <= done < group.corrections.size
  require whole.starts_with(head + first_corrections_bytes(group, group.corrections.size))
  require whole == head + first_corrections_bytes(group, done) + rest

  claim rest.starts_with(correction_bytes(group, done))
  claim first_corrections_bytes(group, done + 1)
    == first_corrections_bytes(group, done) + correction_bytes(group, done)

  next_item(group.corrections.size, at => correction_bytes(group, at), done, whole, head, rest)
}

proof fn next_item(
  count: Int,
  bytes_of: fn(Int) -> List<u8>,
  done: Int,
  whole: [u8],
  head: [u8],
  rest: [u8],
) {
  require 0 <= done < count
  require whole.starts_with(head + range_list(0, count).flat_map(bytes_of))
  require whole == head + range_list(0, done).flat_map(bytes_of) + rest

  claim rest.starts_with(bytes_of(done))
}
