import ../testing/plain_values { music_under }
import ./mix { lanes }
import ./templates

test "a track is heard at its clip's loudness plus its volume" {
  mixed = lanes(templates.example())
  expect mixed.map(each => heard_at(each, 21_000)) == [-16_000, -15_000, none, -30_000]
  expect total_at(mixed, 21_000) == -12_385
  expect total_at(mixed, 39_000) is none
}

// The three clips are at 0, −1 and −2 dB.
test "where clips on one track overlap, the loudest is heard, whichever was added first" {
  var film = music_under([(:voice, 12, [(1000, 2000), (1000, 4000), (3000, 5000)])])
  times: List<Time> = [1500, 2000, 3500, 4000, 5000]
  expect times.map(time => heard_at(lanes(film)[0], time)) == [0, -1000, -1000, -2000, none]
  film.set_loudness(film.clips.keys()[2], -500)
  expect heard_at(lanes(film)[0], 3500) == -500
}
