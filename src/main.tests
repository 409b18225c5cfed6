// Runs the real main on a simulated network and clock. These tests are of its options, and of how
// it starts and stops. The other scenes are in scenes/, by subject.
import server/scenarios { checkpoint, kill, power_loss, run_command, send_sigterm, start, wait }
import ./scenes/friend { join_v1, join_v2 }

with scenarios

// The options that a test gives the server. Each that's none is left out.
pub data Setup { calm: Int? = none, data: Text? = none, pack: Int? = none }

// No gust comes in the first 500 seconds.
pub const long_calm = 1000

pub const game_folder = "games/ours"

pub fn Setup.options(self) -> List<Text> {
  var options: List<Text> = ["--listen", "127.0.0.1:8090"]
  if @calm is some(seconds) { options.extend(["--calm", "{seconds}"]) }
  if @data is some(folder) { options.extend(["--data", folder]) }
  if @pack is some(size) { options.extend(["--pack", "{size}"]) }
  options
}

pub fn with_server(setup: Setup = Setup {}, scenario: fn()) {
  scenarios.run(main, settings: setup.options(), scenario)
}

pub type Stop = kill | power_cut | orderly

pub fn restart(stop: Stop) {
  match stop {
    :kill => kill()
    :power_cut => power_loss()
    :orderly => send_sigterm()
  }

  start([])
}

test "there are twenty ticks a second, and --calm says how soon a gust comes" {
  with_server(Setup { calm: 1000 }, () => {
    var ann = join_v1("ann")
    expect 10_000 <= ann.view.tick + ann.view.ticks_to_change <= 30_000
    wait(10s)
    ann.catch_up()
    expect ann.view.tick == 200
  })
}

test "a calm that isn't from 1 to 86,400 seconds is a bad option" {
  with_server(() => {
    result = run_command("--listen 127.0.0.1:8091 --calm {each("0", "86401", "many")}")
    expect result.exit_code == 2 and result.stderr.contains("--calm") and result.stdout.is_empty()
  })
}

test "a pack size that isn't from 1 to 4,000 is a bad option" {
  with_server(() => {
    size = each("0", "4001", "many", "-1", "1.5", "65636", "''", "")
    result = run_command("--listen 127.0.0.1:8091 --pack {size}")
    expect result.exit_code == 2 and result.stderr.contains("--pack") and result.stdout.is_empty()
  })
}

test "a second server on the same port exits, and the first plays on" {
  with_server(() => {
    var ann = join_v2("ann")
    expect run_command("--listen 127.0.0.1:8090").exit_code == 1
    expect ann.refusal_of(:gather(:plank, 1)) is none
  })
}

test "a shutdown says goodbye, and doesn't wait" {
  with_server(() => {
    var ann = join_v1("ann")
    since = checkpoint()
    send_sigterm()
    expect since.exit_codes() == [0]
    expect checkpoint().at - since.at < 500
    ann.catch_up()
    expect ann.view.goodbye == :shutting_down
  })
}
