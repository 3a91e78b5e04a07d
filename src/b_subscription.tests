test "a box plays only its parts" {
  two_octaves = PitchRange { low: 48, high: 72 }
  subscription = BSubscription { parts: 0x8002, range: two_octaves, voices: 2 }
  expect subscription.place(each(1, 15), 84) == 72
  expect subscription.place(each(0, 2, 14), 60) is none
}
