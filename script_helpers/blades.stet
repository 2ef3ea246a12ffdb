// Writes the blades of README.md's saving example end to end, as its controller does. The
// arguments say which, so `1 2 3` gives the whole message.

import bladesketch { Sketch }

fn main() {
  for argument in Env.args() {
    number = argument.to_int() else panic("each argument is a blade's number")
    var blade = Sketch.new(number)
    for i in 1..=10_000 { blade.add(F32(number * i)) }
    var bytes = List.filled(blade.saved_size(), u8(0))
    _ = blade.save(edit bytes)
    Stdout.write(bytes)
  }
}
