type Name = List<u8> where 1 <= it.size <= 255

test "a changed byte is blamed on the name just if it's there" (
  name: Name,
  contents: List<u8>,
  place: Size,
  bits: u8,
) {
  var body = name + contents
  at = place % body.size
  body[at] ^= bits
  expect blames_name(of_body(name, contents), body[..name.size], body[name.size..])
    == (bits != 0 and at < name.size)
}

test "either end of the longest name is blamed, before long contents" {
  name = List.filled(255, u8('n'))
  contents = List.filled_by(100_000, index => u8.wrap(index * 7))
  var damaged = copy name
  damaged[each(0, 254)] ^= 0xFF
  expect blames_name(of_body(name, contents), damaged, contents)
}
