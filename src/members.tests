import random

test "a player who comes back gets all the refusals that they missed, or is told of the gap" (
  seed: u32,
) {
  var rng = random.new(seed), member = Member([7; 16]), all = List<TakeBack>(), number: u32 = 0
  for _ in 0..60 {
    var take_backs = List<TakeBack>()
    for _ in 0..1 + rng.below(64) {
      number += u32(1 + rng.below(3))
      if rng.chance(0.8) {
        take_backs.push(TakeBack { number, refusal: :gone, cause: all.last()?.number })
      }
    }

    all.extend(take_backs)
    member.remember(Verdict { through: number, take_backs })

    // The second and third are on either side of the limit.
    edge = all.get(all.size - 1025)?.number else 1
    for heard in [0, edge - 1, edge, u32(rng.below(number + 9))] {
      missed = all.filter(take_back => take_back.number > heard)
      answer = member.welcome_back(heard)
      expect answer.key == [7; 16] and answer.missed.through == number
      if missed.size <= 1024 {
        expect answer.status == :back and answer.missed.take_backs == missed
      } else {
        expect answer.status == :back_with_gaps and answer.missed.take_backs.is_empty()
      }
    }
  }
}
