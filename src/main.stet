// The command line and the files. No other module uses a port.
import cli
import cores
import io
import printf
import system
import ./areas { Area, BadLine, parse_areas }
import ./findings { Findings }
import ./png/chunks { Problem }
import ./png/reading { read_png }
import ./redaction
import ./report

// Checks blacked-out PNG pages for detail that survives under the covers.
type Command =
  | check(pages: Pages, Check)  // say whether the pages are safe to publish as they are

type Pages = List<cli.File> where it.size > 0

data Check {
  areas: cli.File?,  // a file of lines such as `hide X Y WIDTH HEIGHT page-1.png`
}

Command is cli.Cli
Check is cli.Cli { areas as "-a --areas FILE" }

const exit_doubtful: u8 = 1
const exit_failed: u8 = 2

type Failure { message: Text }

// A page to work on. The list of areas knows it by its file's name, without the folders.
type Job { file: cli.File, name: Text, areas: List<Area> }

fn line_failure(bad: BadLine) -> Failure {
  Failure { message: "line {bad.line} of the areas: {bad.mistake.message}" }
}

fn page_name(file: cli.File) -> Text {
  name = file.path().name()?.bytes.utf8()
  name else fail Failure { message: "{file.text()}: a page needs a file name in UTF-8" }
}

fn plan_jobs(pages: [cli.File], areas_file: cli.File?) -> List<Job> {
  names = pages.map(page_name)
  var seen = Set<Text>()
  for name in names {
    if seen.has(name) { fail Failure { message: "two pages are named {name}" } }
    seen.add(name)
  }

  text = if areas_file is some(file) { io.read_text(file.path()) } else { "" }
  listed = parse_areas(text, names) catch bad { fail line_failure(bad) }
  by_page = listed.group_by(area => area.page_name)
  List.filled_by(pages.size, at => {
    Job { file: pages[at], name: names[at], areas: by_page.get(names[at]) else [] }
  })
}

fn examine(job: Job) -> Findings {
  picture = read_png(io.read(job.file.path())) catch Problem(problem) {
    fail Failure { message: "{job.file.text()}: {problem.message}" }
  }

  redaction.examine(job.name, picture, job.areas) catch bad { fail line_failure(bad) }
}

fn print_findings(pages: [Findings]) {
  for findings in pages {
    for line in report.terminal_lines(findings) {
      Console.print(printf.replace_control_chars(line))
    }
  }
}

fn check(pages: [cli.File], options: Check) -> u8 {
  results = cores.map(plan_jobs(pages, options.areas), examine)
  print_findings(results)
  unsafe = results.count(findings => not findings.is_safe())
  if unsafe == 0 {
    Console.print("Nothing doubtful was found.")
    return 0
  }

  Console.print("Not safe to publish: {unsafe} of {results.size.with_noun("page", "pages")}.")
  exit_doubtful
}

fn run(command: Command) -> u8 {
  match command {
    :check(pages, options) => check(pages, options)
  }
}

fn main() -> u8 {
  command = cli.read<Command>("blackout") catch e { return cli.report(e) }
  run(command) catch e {
    match e {
      Failure(failure) =>
        io.report(exit_failed, "blackout: {system.unquoted_line(failure.message)}")
      io.Error(reason) => io.report(exit_failed, "blackout: {reason}")
    }
  }
}
