test "any bytes are either refused or are a request of the right size" (
  kind: u8,
  fields: List<u8>,
) {
  letter = each(kind, 'K', 'B', 'N', 'R', 'P')
  if parse_request(concat([[letter], fields])) is not none {
    expect (letter, fields.size) is ('K', 0) | ('B', 6) | ('N', 3) | ('R', 2) | ('P', 2)
  }
}
