// callflow FILE...
import cli
import io
import printf
import system
import ./checkup { Checkup }
import ./flow { Flow }
import ./outline
import ./parse { NoStart, Source }
import ./report
import ./tokens { Mistake }

// Checks a helpline's phone routing for every minute of the week, and shows where a caller could
// be stranded or wait too long. Name the file with the `start` block, and any files with shared
// pieces, approvals or the limit. Exits with 0 if the routing passes, 1 if it fails, and 2 if it
// couldn't be checked.
data Options { files: Files }

type Files = List<cli.File> where it.size > 0

Options is cli.Cli { files as "FILE" }

fn read_flow(files: [cli.File]) -> Flow {
  claim if succeeds { io.read never failed and io.read.calls.size == files.size }

  // The flow is what the parser made of the text of every file.
  claim if succeeds {
    last parse.parse(sources) returned flow
      and sources.size == files.size
      and identical(flow, result)
      and every file in files {
        any io.read(path, _) returned bytes {
          path == file.path() and any source in sources { source.bytes == bytes }
        }
      }
  }

  var sources = List<Source>()
  for done, file in files {
    invariant sources.size == done and every i in 0..done {
      any io.read(path, _) returned bytes { path == files[i].path() and sources[i].bytes == bytes }
    }

    sources.push(Source(file.text(), io.read(file.path())))
  }

  parse.parse(sources)
}

// `unquoted_line` escapes the other control characters in the same way, but leaves these three.
fn give_up(message: Str) -> u8 {
  visible = message
    .replace("\t", `\x09`)
    .replace("\u{200b}", `\xe2\x80\x8b`)
    .replace("\u{feff}", `\xef\xbb\xbf`)
  io.report(2, "callflow: {system.unquoted_line(visible)}")
}

// Names and prompts come from the files, so they mustn't be able to drive the terminal.
fn print(lines: [Text]) {
  claim if succeeds {
    io.printed() == lines.flat_map(line => "{printf.replace_control_chars(line)}\n".bytes)
  }

  io.with_stdout(add => for line in lines { add("{printf.replace_control_chars(line)}\n") })
}

fn main() -> u8 {
  // Once the command line is read, exit code 0 or 1 means that the files were read and the report
  // was printed, and it's the check's verdict on them.
  claim after cli.read<Options>(_, _, _, _, _) returned _ {
    result == 2
      or (print returned _ and any read_flow(_) returned flow {
        result == if Checkup(flow).passes() { 0 } else { 1 }
      })
  }

  claim before read_flow(files) {
    any cli.read<Options>(_, _, _, _, _) returned options { identical(files, options.files) }
  }

  claim before print(printed) {
    any read_flow(_) returned flow {
      every line in report.lines(flow, Checkup(flow)) { printed.has(line) }
    }
  }

  options = cli.read<Options>("callflow") catch e { return cli.report(e) }
  flow = read_flow(options.files) catch e {
    return give_up(match e {
      io.Error(error) => error.unquoted()
      Mistake(mistake) => "{mistake.place}: {mistake.message}"
      NoStart(_) => "none of the files has a `start` block"
    })
  }

  checkup = Checkup(flow)
  periods = checkup.by_period.map(each => each.period)
  lines = outline.lines(flow, periods) + report.lines(flow, checkup)
  print(lines) catch e { return give_up("the report is incomplete: {e}") }
  if checkup.passes() { 0 } else { 1 }
}
