// proofread STORY
//
// Reads a branching story, and reports what's wrong with it.
import cli
import io
import system
import ./reader { Mistake, Reader }

// Proofreads a branching story, without running it.
data Options { story: cli.File }

Options is cli.Cli { story as "STORY" }

table Exit | code: u8 {
  clean    | 0
  trouble  | 2
}

fn report_mistakes(file: cli.File, mistakes: [Mistake]) -> u8 {
  for mistake in mistakes {
    place = if mistake.line is some(line) { "{file}:{line}" } else { "{file}" }
    Log.line("{system.unquoted_line(place)}: {system.unquoted_line(mistake.message)}")
  }

  Exit.trouble.code
}

fn main() -> u8 {
  options = cli.read<Options>("proofread") catch e { return cli.report(e) }
  source = io.read(options.story.path()) catch e {
    return io.report(Exit.trouble.code, "proofread: {e}")
  }

  story = Reader.read(source) catch e { return report_mistakes(options.story, e.mistakes) }
  Console.print("Read {story.scenes.size.with_noun("scene", "scenes")}.")
  Exit.clean.code
}
