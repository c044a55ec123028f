// proofread [--limit N] STORY
//
// Reads a branching story, and reports what's wrong with it.
import cli
import io
import system
import ./findings { Findings }
import ./reader { Mistake, Reader }
import ./report
import ./search
import ./soundness

// Proofreads a branching story, without running it.
data Options {
  story: cli.File,
  limit: search.Limit = 1_000_000,  // explore at most N combinations of scene and flags
}

Options is cli.Cli { story as "STORY", limit as "--limit N" }

table Exit   | code: u8 {
  clean      | 0
  problems   | 1
  trouble    | 2
  unfinished | 3
}

fn exit_for(found: Findings) -> Exit {
  if found.problem_count() > 0 {
    :problems
  } else if found.is_finished {
    :clean
  } else {
    :unfinished
  }
}

fn report_mistakes(file: cli.File, mistakes: [Mistake]) -> u8 {
  for mistake in mistakes {
    place = if mistake.line is some(line) { "{file}:{line}" } else { "{file}" }
    Log.line("{system.unquoted_line(place)}: {system.unquoted_line(mistake.message)}")
  }

  Exit.trouble.code
}

fn main() -> u8 {
  options = cli.read<Options>("proofread") catch e { return cli.report(e) }
  source = io.read(options.story.path()) catch e {
    return io.report(Exit.trouble.code, "proofread: {e}")
  }

  story = Reader.read(source) catch e { return report_mistakes(options.story, e.mistakes) }
  found = findings.examine(story, options.limit)
  io.write_stdout(report.render(story, found)) catch e {
    return io.report(Exit.trouble.code, "proofread: the report is incomplete: {e}")
  }

  exit_for(found).code
}
