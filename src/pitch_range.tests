const two_octaves = PitchRange { low: 48, high: 72 }

expect two_octaves.fold(48) == 48 and two_octaves.fold(72) == 72
expect two_octaves.fold(47) == 59 and two_octaves.fold(0) == 48
expect two_octaves.fold(73) == 61 and two_octaves.fold(127) == 67

test "a range under an octave leaves out the notes that don't fit" {
  c_to_g = PitchRange { low: 60, high: 67 }
  expect c_to_g.fold(43) == 67
  expect c_to_g.fold(each(57, 69)) is none
}
