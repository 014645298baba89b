// Sizes are multiplied, so that a few steps cross the ends of blocks.
type Step = push(u8) | push_long(u8) | remove(u8) | remove_long(u8)

test "behaves like a plain list" (steps: List<Step>) {
  var buffer = Buffer(), plain = List<u8>()
  for at, step in steps.first_items(12) {
    match step {
      :push(size) | :push_long(size) => {
        scale = if step is :push_long(_) { 300 } else { 1 }
        bytes = List.filled_by(Int(size) * scale, i => u8((at + i) % 251))
        buffer.push(bytes)
        plain.extend(bytes)
      }
      :remove(size) | :remove_long(size) => {
        scale = if step is :remove_long(_) { 300 } else { 1 }
        count = min(Int(size) * scale, buffer.front().size)
        buffer.remove_front(count)
        plain.remove_range(0, count)
      }
    }

    expect buffer.size == plain.size and plain.starts_with(buffer.front())
    expect buffer.front().is_empty() == plain.is_empty()
  }
}
