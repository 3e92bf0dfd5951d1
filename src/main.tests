// The tests in end_to_end/ run the real main on this simulated machine.
import server/scenarios

const uplink: [u8] = embed "../traces/uplink.csv"
const voice: [u8] = embed "../traces/voice.txt"

// Runs the scene on a machine that has the two samples in traces/. A test writes any other file.
pub fn with_samples(scene: fn()) {
  scenarios.run(
    main,
    autostart: false,
    files: [("uplink.csv", uplink), ("voice.txt", voice)],
    scene,
  )
}
