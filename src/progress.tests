import ./samples { camera, in_full, setup_of, stepped }

type Micros = Int where 1 <= it <= 86_400_000_000

test "a camera with a step shows any length exactly, with no needless decimal" (micros: Micros) {
  for step in [1us, 10us, 100us, 1ms, 10ms, 125ms, 1s] {
    length = (micros * 1us).round_up(step)
    setup = setup_of([camera("plain", [1.0]), stepped(step, min: 1us, max: 24h)])
    expect describe(:camera(1, 0, :exposing(length)), setup, :dusk)
      == "a f0: shutter open for {in_full(length)}"
  }
}
