import ./samples { round_thresholds }

test "the plain version, worked by hand" {
  var weather = List.filled(30, Temperatures { mean: 20, max: 25 })
  weather[10] = Temperatures { mean: 12, max: 16.4 }  // Too cold to fly.
  weather[11] = Temperatures { mean: 12, max: 16.5 }
  for day in 13..16 { weather[day] = Temperatures { mean: 7.9, max: 20 } }  // Day 13 is too early.

  diary = follow(round_thresholds(), weather, Site { station: 0, air: 0, sun: 0 })
  expect diary.rest == 15
  expect diary.entries == [
    (1, :ready),
    (2, :egg),
    (3, :larva),
    (6, :pupa),
    (7, :young_adult),
    (9, :ready),
    (11, :egg),
    (12, :larva),
    (18, :pupa),
    (19, :young_adult),
    (21, :ready),
  ]
}
