// proofread [--limit N] [--to SCENE] STORY
//
// Reads a branching story, and reports what's wrong with it.
import cli
import io
import system
import ./findings { Findings }
import ./flag_change_rules { has_flag_change_never_made }
import ./names
import ./play { opening }
import ./promises { the_limit_is_kept }
import ./reader { Mistake, Reader }
import ./report
import ./rules { reaches_at_least }
import ./search
import ./soundness {
  a_sound_story_can_always_end, can_always_end, is_sound, no_problem_is_missed, problems_are_real,
}
import ./story { Story }

// Proofreads a branching story, without running it.
data Options {
  story: cli.File,
  limit: search.Limit = 1_000_000,  // explore at most N combinations of scene and flags
  to: Text?,                        // also show a shortest route to this scene
}

Options is cli.Cli { story as "STORY", limit as "--limit N", to as "--to SCENE" }

table Exit   | code: u8 {
  clean      | 0
  problems   | 1
  trouble    | 2
  unfinished | 3
}

data Reply { report: Text, exit: Exit }

fn proofread(story: Story, limit: search.Limit, to: Size?) -> Reply {
  claim result.report == report.render(story, findings.examine(story, limit, to))
  claim result.exit.code is 0 | 1 | 3

  // **0 means just that exploration finished and nothing is wrong.**
  spec is_faultless = is_sound(story, opening(story)) and names.suspect_flags(story).is_empty()
  spec is_too_large = reaches_at_least(story, opening(story), limit + 1)
  claim (result.exit.code == 0) == (is_faultless and not is_too_large)

  // The harm: a story passes, and some reader can't finish it.
  claim if result.exit.code == 0 { can_always_end(story, opening(story)) }

  // The harm: no way gets to some flag change, and the writers are told that nothing was found.
  claim if has_flag_change_never_made(story) { result.exit.code == 1 }

  // **1 means that something is really wrong,** and 3 that the limit came before any problem did.
  claim if result.exit.code == 1 { not is_faultless }
  claim (result.exit.code == 3)
    == (is_too_large and findings.examine(story, limit, to).problem_count() == 0)

  // The harm: a report lists a fault, and its exit code says that none was found.
  claim (result.exit.code == 1) == findings.examine(story, limit, to).lists_a_problem()

  found = findings.examine(story, limit, to)
  proof the_limit_is_kept(story, limit, to)
  proof problems_are_real(story, limit, to)
  proof no_problem_is_missed(story, limit, to)
  proof a_sound_story_can_always_end(story, opening(story))
  Reply { report: report.render(story, found), exit: exit_for(found) }
}

// **Asking for a route changes no other finding,** and not the exit code.
pub proof fn asking_changes_nothing_else(story: Story, limit: search.Limit, scene: Size) {
  claim if findings.examine(story, limit, scene) returns asked
      and findings.examine(story, limit, none) returns plain {
    plain == Findings { ..asked, asked: none }
  }

  claim if proofread(story, limit, scene) returns asked
      and proofread(story, limit, none) returns plain {
    plain.exit == asked.exit
  }
}

fn exit_for(found: Findings) -> Exit {
  if found.problem_count() > 0 {
    :problems
  } else if found.is_finished {
    :clean
  } else {
    :unfinished
  }
}

fn report_mistakes(file: cli.File, mistakes: [Mistake]) -> u8 {
  for mistake in mistakes {
    place = if mistake.line is some(line) { "{file}:{line}" } else { "{file}" }
    Log.line("{system.unquoted_line(place)}: {system.unquoted_line(mistake.message)}")
  }

  Exit.trouble.code
}

fn main() -> u8 {
  // **The story that's proofread is the one that was named,** up to the limit that was given.
  claim before io.read(path, _) {
    any cli.read<Options>(_, _, _, _, _) returned options { path == options.story.path() }
  }

  claim before Reader.read(source) { last io.read returned bytes and bytes == source }
  claim before proofread(story, limit, _) {
    (last Reader.read returned extracted and extracted == story)
      and any cli.read<Options>(_, _, _, _, _) returned options { limit == options.limit }
  }

  // **The route is to the scene that was named,** and there's no report if that isn't written.
  claim before names.written_scene(story, name) {
    (last Reader.read returned extracted and extracted == story)
      and any cli.read<Options>(_, _, _, _, _) returned options { options.to == name }
  }

  claim before proofread(story, _, to) {
    any cli.read<Options>(_, _, _, _, _) returned options {
      if options.to is some(name) {
        to is not none and to == names.written_scene(story, name)
      } else {
        to is none
      }
    }
  }

  // **The whole report is printed, and the exit code is the one that goes with it.** Otherwise, if
  // the command line could be read, the code is 2.
  claim cli.read<Options> failed _
    or (result == 2 and (io.read failed _ or Reader.read failed _ or io.write_stdout failed _))
    or (result == 2 and names.written_scene returned none and io.printed() == "".bytes)
    or any proofread(_, _, _) returned reply {
      io.printed() == reply.report.bytes and result == reply.exit.code
    }

  options = cli.read<Options>("proofread") catch e { return cli.report(e) }
  source = io.read(options.story.path()) catch e {
    return io.report(Exit.trouble.code, "proofread: {e}")
  }

  story = Reader.read(source) catch e { return report_mistakes(options.story, e.mistakes) }
  var to: Size? = none
  if options.to is some(name) {
    to = names.written_scene(story, name)
      else return io.report(Exit.trouble.code, "proofread: --to {name}: no such scene is written")
  }

  reply = proofread(story, options.limit, to)
  io.write_stdout(reply.report) catch e {
    return io.report(Exit.trouble.code, "proofread: the report is incomplete: {e}")
  }

  reply.exit.code
}
