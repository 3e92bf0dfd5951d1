// The simulated machine that runs the real main, here and in end_to_end/.
import server/scenarios { CommandResult, run_command }

const uplink: [u8] = embed "../traces/uplink.csv"
const voice: [u8] = embed "../traces/voice.txt"

const usage = """
  usage: burst TRACE...
  Finds the smallest token bucket that passes an arrival trace, at each rate that you type.
    TRACE  a file with a line for each packet: its time in microseconds and its size in bytes
    -h, --help

  """

// Runs the scene on a machine that has the two samples in traces/. A test writes any other file.
pub fn with_samples(scene: fn()) {
  scenarios.run(
    main,
    autostart: false,
    files: [("uplink.csv", uplink), ("voice.txt", voice)],
    scene,
  )
}

test "--help says how to start the program" with scenarios {
  with_samples(() => {
    expect run_command("--help") == CommandResult { stdout: usage }
  })
}
