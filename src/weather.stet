// When the gusts come. A calm and a gust take turns, and each is known from the start of the last.
import random
import ./materials { Wind }
import ./moves { ticks_per_second }

// The average length of a calm.
pub type CalmSeconds = Int where 1 <= it <= 86_400

// The wind changes to `next` in `ticks_left` ticks.
pub data Forecast { wind: Wind, next: Wind, ticks_left: u32 } where ticks_left >= 1

// Whether this forecast, a tick after `earlier`, bears it out.
pub spec fn Forecast.follows(self, earlier: Forecast) -> Bool {
  if earlier.ticks_left == 1 { return @wind == earlier.next }
  @wind == earlier.wind and @next == earlier.next and @ticks_left == earlier.ticks_left - 1
}

pub type Weather { pub readonly forecast: Forecast, calm_seconds: CalmSeconds, rng: random.Rng }
  // A gust is always followed by a calm.
  claim (@forecast.wind == :calm) != (@forecast.next == :calm)

pub fn Weather.new(calm_seconds: CalmSeconds, seed: u64) -> Weather {
  var rng = random.new(seed)
  forecast = begin(:calm, calm_seconds, edit rng)
  Weather { forecast, calm_seconds, rng }
}

// Moves on by a tick, and returns whether the wind has changed.
pub fn Weather.advance(edit self) -> Bool {
  claim @forecast.follows(old @forecast)
  claim result == (@forecast.wind != old @forecast.wind)

  if @forecast.ticks_left > 1 {
    @forecast.ticks_left -= 1
    return false
  }

  @forecast = begin(@forecast.next, @calm_seconds, edit @rng)
  true
}

fn begin(wind: Wind, calm_seconds: CalmSeconds, edit rng: random.Rng) -> Forecast {
  if wind is not :calm {
    gust_ticks = rng.between(2 * ticks_per_second, 5 * ticks_per_second)
    return Forecast { wind, next: :calm, ticks_left: u32(gust_ticks) }
  }

  average = calm_seconds * ticks_per_second
  calm_ticks = rng.between(average / 2, average + average / 2)
  Forecast {
    wind,
    next: if rng.below(3) == 0 { :gale } else { :breeze },
    ticks_left: u32(calm_ticks),
  }
}
