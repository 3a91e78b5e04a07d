test "any bytes are either refused or are a request of the right size" (
  kind: u8,
  fields: List<u8>,
) {
  letter = each(kind, 'K', 'B', 'N', 'R', 'P', 'T', 'V')
  if parse_request(concat([[letter], fields])) is not none {
    expect (letter, fields.size) is ('K', 0) | ('B', 6) | ('N', 3) | ('R', 2) | ('P', 2) | ('T', 2)
      or (letter == 'V' and fields.size % 5 == 1 and 6 <= fields.size <= 81)
  }
}

test "a keyboard's fields come out as they were sent" (part: Part, key: Pitch, velocity: Velocity) {
  expect parse_request(['N', part, key, velocity]) == :play(:start(part, key, velocity))
  expect parse_request(['N', part, key, 0]) == :play(:release(part, key))
  expect parse_request(['R', part, key]) == :play(:release(part, key))
  expect parse_request(['P', part, 1]) == :play(:pedal_down(part))
  expect parse_request(['P', part, 0]) == :play(:pedal_up(part))
}

test "a box's fields come out as they were sent" (
  parts: u16,
  range: PitchRange,
  voices: BVoiceCount,
  step_ms: u8,
) {
  body = concat([['B'], parts.be_bytes(), [range.low, range.high, voices, step_ms]])
  arpeggio_step: Duration? = if step_ms > 0 { 1ms * step_ms } else { none }
  expect parse_request(body) == :b_box(BSubscription { parts, range, voices, arpeggio_step })
}

test "each voice's fields come out as they were sent" (parts: u16, range: PitchRange) {
  jobs: List<VJob> = [:melody, :bass, :harmony, :arpeggio]
  fields = List.filled_by(4, job => concat([[u8(job)], parts.be_bytes(), [range.low, range.high]]))
  roles = jobs.map(job => VRole { job, parts, range })
  expect parse_request(concat([['V', 255], fields.join([])]))
    == :v_box(VSubscription { roles, arpeggio_step: 255ms })
}

test "a `T` is accepted for just the parts up to 15 and the shifts from 16 to 112" {
  for part in u8(0)..=255 {
    for shift in u8(0)..=255 {
      is_good = part <= 15 and 16 <= shift <= 112
      expect parse_request(['T', part, shift])
        == if is_good { :transpose(Part(part), Shift(shift)) } else { none }
    }
  }
}
