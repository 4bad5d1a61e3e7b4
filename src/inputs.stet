// Reads the files that the command line names, and says what's wrong with one.
import cli
import io
import ./carry_file { Damaged }
import ./direction { WrongOrder }
import ./events { Event }
import ./extensions { Directory }
import ./output { Failure }
import ./rows { BadLine }

// Runs `read`, and words its failure as one of this file's.
pub fn reading<T: Owned>(
  file: cli.File,
  read: fn(Path) -> T fails io.Error | BadLine | WrongOrder | Damaged,
) -> T {
  read(file.path()) catch e {
    fail Failure.bad_input(match e {
      io.Error(failed) => "{failed.unquoted()}"
      BadLine(bad) => "{file.text()}: line {bad.line}: {bad.problem}"
      WrongOrder(log) if log.is_newest_first =>
        "{file.text()}: the rows run newest first, so add --newest-first"
      WrongOrder(_) => "{file.text()}: the rows run oldest first, so leave out --newest-first"
      Damaged(_) => "{file.text()}: this isn't a carry file, or it's damaged"
    })
  }
}

pub fn read_extensions(file: cli.File) -> Directory {
  claim if succeeds {
    last extensions.parse returned owners and identical(result, owners)
  }

  reading(file, path => extensions.parse(io.read_text(path)))
}

pub fn read_log(file: cli.File, directory: Directory, newest_first: Bool) -> List<Event> {
  // The log is read in the direction that was asked for.
  claim before events.parse(_, _, is_newest_first) { is_newest_first == newest_first }

  claim if succeeds { last events.parse returned parsed and result == parsed }
  claim if succeeds {
    events.is_in_time_order(result) and events.has_known_parkers(result, directory)
  }

  reading(file, path => {
    contents = io.read(path)
    rows.check_ending(contents)
    text = contents.utf8() else fail io.error(path, :not_utf8)
    events.parse(text, directory, newest_first)
  })
}
