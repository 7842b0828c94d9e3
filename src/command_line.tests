// For tests: options as they'd be typed. The command line's own tests are in main.tests.
import cli
import ./options { Options }

pub fn options_from(arguments: Str) -> Options {
  cli.parse<Options>("holocode", arguments.words().list()) catch e { panic("{e}") }
}
