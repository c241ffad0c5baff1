// twilight SETUP
import cli
import io
import ./setup

// Takes calibration pictures with several simulated cameras as the sky darkens.
data Options { setup: cli.File }

Options is cli.Cli { setup as "SETUP" }

fn main() -> u8 {
  options = cli.read<Options>("twilight") catch e { return cli.report(e) }
  given = setup.parse(io.read(options.setup.path())) catch e {
    return io.report(2, "twilight: {e}")
  }

  Console.print(given.cameras.size.with_noun("camera", "cameras"))
  0
}
