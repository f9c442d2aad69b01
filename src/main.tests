// A scene runs the real main on a simulated network and clock. This file has the ways to start one,
// and the scenes of starting and stopping the server. The others are in scenes/, by subject.
import server/scenarios { checkpoint, close, send_sigterm, start, wait, write_bytes }
import ./scenes/client { ask, error_at_press, frame }

with scenarios

const listen = "--listen 127.0.0.1:8090"

pub fn with_options(options: Str, scene: fn()) {
  scenarios.run(main, settings: "{listen} {options}".words().list(), scene)
}

fn restart_with(options: Str) { start("{listen} {options}".words().map(word => copy word)) }

pub fn with_board(voices: Int, scene: fn()) { with_options("--voices {voices}", scene) }

// Gives the scene the time at which the board was powered on, which is 60 ms before it begins.
pub fn from_power_on(options: Str, scene: fn(MonotonicTime)) {
  powered_on = Clock.monotonic()
  with_options(options, () => scene(powered_on))
}

pub fn wait_until(time: MonotonicTime) { wait(time - Clock.monotonic()) }

test "a new board is cold and silent" {
  with_board(1, () => {
    expect ask("a", [0x01]) == [0x81, 0, 0, 1, 0, 0xFF, 0x80, 0, 0, 0, 0, 0, 0, 0]
  })
}

test "--warm-up and --seed reach the board" {
  with_options("--warm-up 1m", () => {
    wait(1m)
    expect ask("a", [0x01])[1] == 63

    // Each board has settled by the time that it's played, so only its parts can differ.
    errors = ["1", "1", "2"].map(seed => {
      close("a")
      restart_with("--warm-up 1ms --seed {seed}")
      wait(1s)
      error_at_press(60)
    })

    expect errors[0] == errors[1] and errors[0] != errors[2]
  })
}

test "a shutdown says goodbye to an idle caller, and doesn't wait for it" {
  with_board(1, () => {
    _ = ask("a", [0x01])
    since = checkpoint()
    send_sigterm()
    expect since.exit_codes() == [0]
    expect checkpoint().at - since.at < 1000
    expect write_bytes("a", [], 1s).bytes() == frame([0xFF, 3])
  })
}
