test to_samples {
  0s, 48_000           => 0
  1us, 8000            => 1
  1.5s, 44_100         => 66_150
  forever, 0xffff_ffff => 0x100_0000_0000_0000
}
