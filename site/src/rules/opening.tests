fn refusal_of(text: Str) -> Text {
  _ = sea_of(text, :metres, 2.0) catch refusal { return refusal.message() }
  "It opens."
}

test "a record needs a complete wave, and doubtful gaps are blamed too if it has none" {
  expect refusal_of("-1\n1\n-1\n1") == "It opens."
  no_wave = "There's no complete wave in these readings. The water has to rise through its mean "
    + "level twice, with nothing missing in between."
  expect refusal_of("-1\n1\n-1") == no_wave
  expect refusal_of("0,1\n1,2\n2,3\n4,4\n5,5\n7,6")
    == "{no_wave} These times are uneven or too coarse, or many readings are missing. Tenths of a "
      + "second will do for up to 4 readings a second, and hundredths for up to 40."
}
