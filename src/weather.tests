test "each forecast comes true, and calms and gusts last as long as they should" (seed: u64) {
  var weather = Weather(2, seed)
  for _ in 0..10 {
    told = weather.forecast
    expect if told.wind is :calm {
      20 <= told.ticks_left <= 60
    } else {
      40 <= told.ticks_left <= 100
    }

    for _ in 1..told.ticks_left {
      expect not weather.advance() and weather.forecast.wind == told.wind
    }

    expect weather.advance() and weather.forecast.wind == told.next
  }
}

test "about a third of gusts are gales" {
  gales =
    List.filled_by(300, seed => Weather(30, u64(seed)).forecast.next).count(wind => wind is :gale)
  expect 70 <= gales <= 130
}
