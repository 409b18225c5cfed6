import codec
import ./game { Game }
import ./plain { past_tip }
import ./structure { Block }
import ./verdicts { TakeBack, Verdict }
import ./weather { Weather }

// Seat 3 carries all of the glass, and has built a plank and had a move refused.
fn sample() -> Saved {
  var member = Member([7; 16])
  member.remember(Verdict {
    through: 9,
    take_backs: [TakeBack { number: 8, refusal: :gone, cause: 5 }],
  })

  Saved {
    last_tick: 1023,
    blocks: Map.of_pairs([(past_tip(1), Block { material: :plank, builder: 3, placed_at: 40 })]),
    players: Map.of_pairs([(3, SavedPlayer { seated_at: 20, pack: [0, 0, 0, 400], member })]),
  }
}

test "a save reads back, but not if it's cut short, added to or changed in any bit" {
  contents = sample().to_bytes()
  expect from_bytes(contents) == sample()
  expect from_bytes(contents + [0]) is none
  for at in 0..contents.size {
    expect from_bytes(contents[..at]) is none
    for bit in 0..8 {
      var changed = copy contents
      changed[at] ^= u8(1 << bit)
      expect from_bytes(changed) is none
    }
  }
}

test "a save that breaks the game's rules isn't restored" {
  var saved = sample()
  expect Game.restore(saved, Weather(30, 0)) is some(game) and game.to_saved() == saved

  // These float, are inside the tree, and are one more than the supply.
  (cell, block) = each(
    (past_tip(3), Block { material: :plank, builder: 0, placed_at: 1 }),
    (past_tip(0), Block { material: :plank, builder: 0, placed_at: 1 }),
    (past_tip(2), Block { material: :glass, builder: 0, placed_at: 1 }),
  )
  saved.blocks[cell] = block
  expect Game.restore(saved, Weather(30, 0)) is none
}

// The last build without `--pack` wrote this. Seat 0 has had each refusal that there was then.
const old_save_hex: List<Text> = [
  "533f8292830707df8fceb7620083b35e356126cbe90401000000000090010184f53579a04fb1d6bb",
  "0a509da9700a700d8b3f045fd77cba9a077fa6038e1a1d56766be0c085fd05e0c0fed606e0c0d57c",
  "0707c0ccb508e0c0e91909e0c046ce0a0019ff036483a1ac8badf8b21820182f0c838402a98275e1",
  "c0b0cd020083a1ac8badf8b2182018300c838402a98275e1c0b0cd0200",
]

test "a game that was saved before packs had a size still opens" {
  contents = codec.from_hex(old_save_hex.join("")) else panic("it's hex")
  saved = from_bytes(contents) else panic("it reads back")
  expect saved.blocks.keys() == [past_tip(1), past_tip(2)]
  expect saved.players[0].pack == [1, 0, 0, 400]
  expect saved.players[0].member.refused.map(take_back => take_back.refusal)
    == [:occupied, :not_carried, :unsupported, :gone, :would_collapse, :pile_too_small]
  expect Game.restore(saved, Weather(30, 0)) is some(game) and game.to_saved() == saved
}
