// proofread [--limit N] STORY
//
// Reads a branching story, and reports what's wrong with it.
import cli
import io
import system
import ./reader { Mistake, Reader }
import ./search

// Proofreads a branching story, without running it.
data Options {
  story: cli.File,
  limit: search.Limit = 1_000_000,  // explore at most N combinations of scene and flags
}

Options is cli.Cli { story as "STORY", limit as "--limit N" }

table Exit | code: u8 {
  clean    | 0
  trouble  | 2
}

fn report_mistakes(file: cli.File, mistakes: [Mistake]) -> u8 {
  for mistake in mistakes {
    place = if mistake.line is some(line) { "{file}:{line}" } else { "{file}" }
    Log.line("{system.unquoted_line(place)}: {system.unquoted_line(mistake.message)}")
  }

  Exit.trouble.code
}

fn main() -> u8 {
  options = cli.read<Options>("proofread") catch e { return cli.report(e) }
  source = io.read(options.story.path()) catch e {
    return io.report(Exit.trouble.code, "proofread: {e}")
  }

  story = Reader.read(source) catch e { return report_mistakes(options.story, e.mistakes) }
  explored = search.explore(story, options.limit).positions.size
  Console.print("Explored {explored.with_noun("combination", "combinations")} of scene and flags.")
  Exit.clean.code
}
