import cli
import ./options { Options }

pub fn options_from(arguments: Str) -> Options {
  cli.parse<Options>("holocode", arguments.words().list()) catch e { panic("{e}") }
}
