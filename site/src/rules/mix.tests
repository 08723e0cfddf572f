import ./templates

test "the example's music has these volume points" {
  music = lanes(templates.example())[3]
  expect music.volume.map(point => (point.time, point.level)) == [
    (0, 0), (1600, 0), (2000, -14_000), (9500, -14_000), (10_300, 0),
    (10_500, 0), (11_800, 4000), (13_200, 0),
    (13_600, 0), (14_000, -14_000), (16_700, -14_000), (16_986, -9000),
    (20_357, -9000), (20_500, -14_000), (23_900, -14_000), (24_186, -9000), (26_900, -9000),
    (27_700, 0),
    (28_600, 0), (29_000, -5000), (31_000, -5000), (31_800, 0),
    (32_600, 0), (33_000, -14_000), (36_000, -14_000), (36_800, 0), (37_200, 0), (39_000, -18_000),
  ]
  expect music.held_pauses.map(pause => (pause.start, pause.end))
    == [(6000, 6800), (16_000, 16_700), (23_000, 23_900)]
}

test "a track is heard at its clip's loudness plus its volume" {
  mixed = lanes(templates.example())
  expect mixed.map(each => each.heard_at(21_000)) == [-16_000, -15_000, none, -30_000]
  expect total_at(mixed, 21_000) == -12_385
  expect total_at(mixed, 39_000) is none
}

test "pauses that overlap are shown as one" {
  spans = [Span { start: 8, end: 9 }, Span { start: 1, end: 6 }, Span { start: 2, end: 4 }]
  expect merged(spans) == [Span { start: 1, end: 6 }, Span { start: 8, end: 9 }]
}
