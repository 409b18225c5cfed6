import ./moves { Action }
import ./plain { past_tip }
import ./referee { spared_by }
import ./world { World }

// Ann makes one move in each tick, and has seen none of them unless a test says so.
data Scene { world: World, losses: Losses = Losses(), now: Tick = 0, seen: Tick = 0 }

fn Scene.new() -> Scene {
  var scene = Scene { world: World() }
  for material in Material.all {
    scene.bob(:gather(material, 20))
    scene.ann_makes(:gather(material, 20))
  }

  scene.now = 0
  scene
}

fn Scene.bob(edit self, action: Action) {
  _ = @world.apply(Move { player: 1, number: 1, seen: @now, action }, @now + 1, new_setbacks: 0)
}

fn Scene.next_move(edit self, action: Action) -> Move {
  @now += 1
  Move { player: 0, number: u32(@now), seen: @seen, action }
}

fn Scene.ann_makes(edit self, action: Action) {
  _ = @world.apply(@next_move(action), @now, new_setbacks: 0)
}

// Returns the cause of the refusal.
fn Scene.ann_loses(edit self, action: Action) -> u32? {
  move = @next_move(action)
  _ = @world.apply(move, @now, new_setbacks: 0) catch refusal {
    return @losses.record(move, refusal, spared_by(move, @world), @world.structure, @now)
  }

  panic("the move was made")
}

// Ann's move 1, a plank at the tip, has lost to Bob's glass.
fn lost_race() -> Scene {
  var scene = Scene()
  scene.bob(:place(past_tip(1), :glass))
  expect scene.ann_loses(:place(past_tip(1), :plank)) is none
  scene
}

test "all that was built on a lost placement is traced to it, but not what was out of reach anyway" {
  var scene = lost_race()
  for out in 2..=10 { expect scene.ann_loses(:place(past_tip(out), :plank)) == 1 }
  expect scene.ann_loses(:place(past_tip(11), :plank)) is none
  expect scene.ann_loses(:place(past_tip(11), :rope)) == 1
  expect scene.ann_loses(:place(past_tip(5, 2), :rope)) is none
}

test "a refusal that the player had already seen is no excuse" {
  var scene = lost_race()
  scene.seen = 1
  expect scene.ann_loses(:place(past_tip(2), :plank)) is none
}

test "a lost shortcut is found behind blocks that stand by a longer way" {
  var scene = Scene()
  for (out, up) in [(1, 0), (1, 1), (2, 1), (3, 1)] { scene.bob(:place(past_tip(out, up), :plank)) }
  scene.bob(:place(past_tip(2), :thatch))
  expect scene.ann_loses(:place(past_tip(2), :plank)) is none
  for out in 3..=8 { scene.ann_makes(:place(past_tip(out), :plank)) }
  expect scene.ann_loses(:place(past_tip(9), :plank)) == 1
}

test "a lost block that the player went on to remove held nothing up" {
  var scene = lost_race()
  expect scene.ann_loses(:remove(past_tip(1), :plank, 0)) == 1
  expect scene.ann_loses(:place(past_tip(2), :plank)) is none
}

test "losing the race for the pile unwinds what was to be built with those blocks" {
  var scene = Scene()
  scene.ann_makes(:drop(:rope, 20))
  scene.bob(:gather(:rope, 580))
  expect scene.ann_loses(:gather(:rope, 2)) is none
  expect scene.ann_loses(:place(past_tip(1), :rope)) == 2
  expect scene.ann_loses(:place(past_tip(2), :plank)) == 2
  expect scene.ann_loses(:drop(:rope, 1)) == 2
  expect scene.ann_loses(:gather(:rope, 1)) == 2
  expect scene.ann_loses(:drop(:glass, 21)) is none
}

test "a refused removal unwinds the block that was to replace it" {
  var scene = Scene()
  scene.bob(:place(past_tip(1), :glass))
  expect scene.ann_loses(:remove(past_tip(1), :glass, 0)) is none
  expect scene.ann_loses(:place(past_tip(1), :plank)) == 1
}

test "a lost move is no excuse for one with another cell or material" {
  var scene = lost_race()
  expect scene.ann_loses(:remove(past_tip(1), :rope, 0)) is none
  expect scene.ann_loses(:remove(past_tip(5), :plank, 0)) is none
  expect scene.ann_loses(:drop(:rope, 21)) == 2
  expect scene.ann_loses(:gather(:glass, 400)) is none

  var other = Scene()
  other.bob(:place(past_tip(1), :glass))
  expect other.ann_loses(:remove(past_tip(2), :plank, 0)) is none
  expect other.ann_loses(:place(past_tip(1), :plank)) is none
}

test "lost thatch would have held nothing up" {
  var scene = Scene()
  scene.bob(:place(past_tip(1), :glass))
  expect scene.ann_loses(:place(past_tip(1), :thatch)) is none
  expect scene.ann_loses(:place(past_tip(2), :plank)) is none
}

test "a lost block is no excuse for what the present wind puts out of reach" {
  var scene = lost_race()
  for out in 2..=7 { expect scene.ann_loses(:place(past_tip(out), :rope)) == 1 }
  _ = scene.world.set_wind(:gale)

  // In a gale, a rope can be no more than sixth in its chain, and thatch eighth.
  expect scene.ann_loses(:place(past_tip(6, 1), :rope)) is none
  expect scene.ann_loses(:place(past_tip(8), :thatch)) is none
  expect scene.ann_loses(:place(past_tip(6, 1), :thatch)) == 1
}

test "only so many refusals are remembered" {
  var scene = lost_race()
  for _ in 0..300 { _ = scene.ann_loses(:drop(:rope, 999)) }
  expect scene.losses.unheard.size == 256

  // The oldest are the ones that are forgotten.
  expect scene.ann_loses(:place(past_tip(2), :plank)) is none
}

// Ann's move 4 was to bring down her pier of three planks, but Bob had put glass on its end.
fn lost_demolition() -> Scene {
  var scene = Scene()
  for out in 1..=3 { scene.ann_makes(:place(past_tip(out), :plank)) }
  scene.bob(:place(past_tip(3, 1), :glass))
  expect scene.ann_loses(:remove(past_tip(1), :plank, 2)) is none
  scene
}

test "a refused removal unwinds the blocks that were to replace those that it would have dropped" {
  var scene = lost_demolition()
  for out in 1..=3 { expect scene.ann_loses(:place(past_tip(out), :rope)) == 4 }
}

test "a refused removal unwinds the gathering of what it would have dropped, and of nothing else" {
  var scene = lost_demolition()
  scene.bob(:gather(:plank, 1960))
  scene.bob(:gather(:rope, 560))
  expect scene.ann_loses(:gather(:plank, 2)) == 4
  expect scene.ann_loses(:gather(:rope, 2)) is none
}

test "a block that was built on a lost one is traced to it, even if its material has been reused" {
  var scene = lost_race()
  scene.ann_makes(:drop(:rope, 20))
  expect scene.ann_loses(:place(past_tip(2), :rope)) == 1
  expect scene.ann_loses(:place(past_tip(5), :rope)) is none
}

test "only so many blocks that didn't fall are remembered" {
  var scene = lost_race()
  spared = List.filled(2000, Fall { cell: past_tip(9), material: :plank })
  for remembered in [2, 3, 2] {
    move = scene.next_move(:remove(past_tip(8), :plank, 1))
    _ = scene.losses.record(move, :would_collapse, spared, scene.world.structure, scene.now)
    expect scene.losses.unheard.size == remembered
  }
}

test "a refused removal is no excuse for a cell that its player didn't expect it to empty" {
  var scene = lost_demolition()
  scene.bob(:place(past_tip(-6, 1), :glass))
  expect scene.ann_loses(:place(past_tip(-6, 1), :rope)) is none

  var other = Scene()
  other.ann_makes(:place(past_tip(1), :plank))
  other.bob(:place(past_tip(2), :glass))
  expect other.ann_loses(:remove(past_tip(1), :plank, 0)) is none
  expect other.ann_loses(:place(past_tip(2), :rope)) is none
}

test "a lost shortcut is no excuse for a taken cell, or for a block that could do without it" {
  var scene = Scene()
  for (out, up) in [(1, 0), (1, 1), (2, 1), (3, 1)] { scene.bob(:place(past_tip(out, up), :plank)) }
  for out in 3..=6 { scene.bob(:place(past_tip(out), :plank)) }
  scene.bob(:place(past_tip(2), :thatch))
  expect scene.ann_loses(:place(past_tip(2), :plank)) is none
  expect scene.ann_loses(:place(past_tip(6), :glass)) is none

  scene.ann_makes(:drop(:rope, 20))
  expect scene.ann_loses(:place(past_tip(7), :rope)) is none
}
