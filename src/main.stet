// The command line and the files. No other module uses a port.
import cli
import cores
import error
import file_trees
import io
import printf
import system
import ./areas { Area, BadLine, parse_areas }
import ./examination { are_same_covers, has_listed_shades, hides_listed }
import ./findings { Findings }
import ./formats { Refusal, read_picture }
import ./pdf/writing as pdf { pdf_name, write_pdf }
import ./picture { Picture }
import ./png/writing { write_png }
import ./redaction { keeps_gray_from_black }
import ./report
import ./review { review_sheet }
import ./strokes { Thickness }

// Checks blacked-out PNG or JPEG pages for detail that survives under the covers.
type Command =
  | check(pages: Pages, Check)  // say whether the pages are safe to publish as they are
  | fix(pages: Pages, Fix)      // write flattened pages with solid covers, and a review sheet

type Pages = List<cli.File> where it.size > 0

data Check {
  areas: cli.File?,       // a file of lines such as `hide X Y WIDTH HEIGHT page-1.png`
  thickness: Thickness?,  // the thinnest unlisted cover to look for
}

data Fix {
  areas: cli.File?,       // a file of lines such as `hide X Y WIDTH HEIGHT page-1.png`
  out: cli.File,          // a new folder for the results
  pdf: Bool,              // also write the pages as one document.pdf
  thickness: Thickness?,  // the thinnest unlisted cover to look for
}

Command is cli.Cli

Check is cli.Cli {
  areas as "-a --areas FILE", thickness as "--thickness PIXELS"
}

Fix is cli.Cli {
  areas as "-a --areas FILE", out as "-o --out FOLDER", thickness as "--thickness PIXELS"
}

// The one way to change a file is to add a whole new folder.
claim never uses files except [
  io.read,
  io.read_text,
  file_trees.save_tree_with,
  file_trees.TreeWriter.add_file,
]

const exit_doubtful: u8 = 1
const exit_failed: u8 = 2

// How many finished pages are held in memory for each core, before they're saved.
const pages_per_core = 8

type Failure { message: Text }

// A page to work on. The list of areas knows it by its file's name, without the folders.
type Job { file: cli.File, name: Text, areas: List<Area>, thickness: Thickness? }

fn line_failure(bad: BadLine) -> Failure {
  Failure { message: "line {bad.line} of the areas: {bad.mistake.message}" }
}

fn page_name(file: cli.File) -> Text {
  name = file.path().name()?.bytes.utf8()
  name else fail Failure { message: "{file.text()}: a page needs a file name in UTF-8" }
}

fn plan_jobs(pages: [cli.File], areas_file: cli.File?, thickness: Thickness?) -> List<Job> {
  names = pages.map(page_name)
  var seen = Set<Text>()
  for name in names {
    if seen.has(name) { fail Failure { message: "two pages are named {name}" } }
    seen.add(name)
  }

  text = if areas_file is some(file) { io.read_text(file.path()) } else { "" }
  listed = parse_areas(text, names) catch bad { fail line_failure(bad) }
  by_page = listed.group_by(area => area.page_name)
  List.filled_by(pages.size, at => {
    Job { file: pages[at], name: names[at], areas: by_page.get(names[at]) else [], thickness }
  })
}

fn read_page(job: Job) -> Picture {
  read_picture(io.read(job.file.path())) catch Refusal(refused) {
    fail Failure { message: "{job.file.text()}: {refused.message}" }
  }
}

fn examine(job: Job, picture: Picture) -> Findings {
  claim if succeeds { hides_listed(result, job.areas) }
  claim if succeeds {
    has_listed_shades(result.covers, job.areas) and keeps_gray_from_black(result.covers)
  }

  examination.examine(job.name, picture, job.areas, job.thickness) catch bad {
    fail line_failure(bad)
  }
}

fn print_line(line: Str) { Console.print(printf.replace_control_chars(line)) }

fn print_findings(pages: [Findings], is_painted: Bool) {
  for findings in pages {
    for line in report.terminal_lines(findings, is_painted) { print_line(line) }
  }
}

fn check_page(job: Job) -> Findings {
  // If the file that's read begins as a JPEG does, neither it nor any cover on it is called safe.
  claim if succeeds {
    any io.read(_, _) returned file {
      if file.size >= 2 and file[0] == 0xff and file[1] == 0xd8 {
        not result.is_safe() and every cover in result.covers { not result.passes(cover) }
      }
    }
  }

  examine(job, read_page(job))
}

fn check(pages: [cli.File], options: Check) -> u8 {
  claim never uses files except [io.read, io.read_text]

  // It reports on as many pages as it was given, and exits with 0 just when they are all safe.
  claim if succeeds {
    any print_findings(reported, _) returned _ {
      reported.size == pages.size
        and (result == 0) == every findings in reported { findings.is_safe() }
    }
  }

  jobs = plan_jobs(pages, options.areas, options.thickness)
  results = cores.map(jobs, check_page)
  print_findings(results, is_painted: false)
  unsafe = results.count(findings => not findings.is_safe())
  if unsafe == 0 {
    Console.print("Nothing doubtful was found.")
    return 0
  }

  Console.print("Not safe to publish: {unsafe} of {results.size.with_noun("page", "pages")}.")
  exit_doubtful
}

// Returns what was found, and the file to publish.
fn fix_page(job: Job) -> (Findings, List<u8>) {
  // The file is made from the redacted page, with the very covers that are reported.
  claim if succeeds {
    any redaction.redact(_, covers) returned redacted {
      are_same_covers(covers, result.0.covers)
        and any write_png(page, _) returned file { page == redacted and file == result.1 }
    }
  }

  // Ink is looked for beside them on that same page.
  claim if succeeds {
    any examination.reexamine(_, seen) returned reported {
      reported == result.0 and any write_png(page, _) returned _ { page == seen }
    }
  }

  // The erased pixels that were found are reported.
  claim if succeeds {
    any examination.examine(_, _, _, _) returned found { found.erased == result.0.erased }
  }

  // Those covers take in every area that the job lists to be hidden.
  claim if succeeds { hides_listed(result.0, job.areas) }

  // None of them is gray unless the job asks for that.
  claim if succeeds { has_listed_shades(result.0.covers, job.areas) }

  picture = read_page(job)
  findings = examine(job, picture)
  Picture { page, hints, .. } = take picture
  fixed = redaction.redact(page, findings.covers)
  (examination.reexamine(findings, fixed), write_png(fixed, hints))
}

// `writers` has the page that each name has gone to. A name isn't known until its page is read,
// since only the content tells a JPEG.
fn reserve_name(findings: Findings, edit writers: Map<Text, Text>) -> Text {
  name = findings.written_name()
  if writers.get(name) is some(other) {
    fail Failure { message: "{other} and {findings.page_name} would both be written as {name}" }
  }

  writers[name] = findings.page_name
  name
}

fn add_fixed(jobs: [Job], with_pdf: Bool, edit tree: file_trees.TreeWriter) -> List<Findings> {
  // The PDF is made from as many files as there are pages, each of which `fix_page` made.
  claim before write_pdf(files, _) { with_pdf and files.size == jobs.size }
  claim before write_pdf(files, _) {
    every file in files {
      any fix_page(_) returned made { made.1 == file }
    }
  }

  var results = List<Findings>(), writers = Map<Text, Text>()

  // The folder takes one file at a time, so the PDF waits until all of the pages are saved.
  var for_pdf = List<List<u8>>()
  for batch in jobs.chunks(pages_per_core * cores.count()) {
    invariant if with_pdf {
      for_pdf.size + _rest.remaining().sum(later => later.size) == jobs.size
    }

    invariant every file in for_pdf {
      any fix_page(_) returned made { made.1 == file }
    }

    fixed = cores.map(batch, fix_page)
    for (findings, file) in fixed {
      tree.add_file("pages/{reserve_name(findings, edit writers)}", fill: add => add(file))
      results.push(findings)
    }

    if with_pdf { for_pdf.append(fixed.map(page => page.1)) }
  }

  if with_pdf {
    tree.add_file(pdf_name, fill: add => write_pdf(for_pdf, add))
  }

  tree.add_file("review.html", fill: add => add(review_sheet(results, with_pdf)))
  results
}

// The folder appears whole or not at all, and can't replace one that has anything in it. So no
// original is overwritten, and no page from an earlier run is left among the new ones.
fn save_fixed(jobs: [Job], out: cli.File, with_pdf: Bool) -> List<Findings> {
  claim before file_trees.save_tree_with(_, given, _) { not given.replace_target }

  var results = List<Findings>()
  options = system.TreeOptions {
    max_total_bytes: Size.largest(),
    mode: 0o666,
    allow_empty_target: true,
  }

  file_trees.save_tree_with(out.path(), options, (edit tree) => {
    results = add_fixed(jobs, with_pdf, edit tree)
  }) catch error.Error(e) {
    fail Failure { message: "can't write {out.text()}: {e}" }
  }

  results
}

fn fix(pages: [cli.File], options: Fix) -> u8 {
  // It exits with 0 just when no page that it reports on has erased pixels showing, no cover cuts
  // into a kept opening, and no ink touches a cover, runs on from one or is a stray mark near one.
  claim if succeeds {
    any print_findings(reported, _) returned _ {
      (result == 0) == every findings in reported {
        findings.erased is none and every cover in findings.covers {
          not cover.is_touched and not cover.cuts_into_kept and cover.edge is :clean | :has_tips
        }
      }
    }
  }

  jobs = plan_jobs(pages, options.areas, options.thickness)
  results = save_fixed(jobs, options.out, options.pdf)
  print_findings(results, is_painted: true)
  written = results.size.with_noun("page", "pages")
  print_line("Wrote {written} with solid covers to {options.out.text()}/pages.")
  if options.pdf {
    print_line("Wrote them as one PDF too: {options.out.text()}/{pdf_name}")
  }

  print_line("Read {options.out.text()}/review.html before you publish them.")
  if not results.any(findings => findings.needs_a_look()) { return 0 }
  print_line("{report.reasons_to_look(results).join(" ")} Look there before you publish.")
  exit_doubtful
}

fn run(command: Command) -> u8 {
  match command {
    :check(pages, options) => check(pages, options)
    :fix(pages, options) => fix(pages, options)
  }
}

fn main() -> u8 {
  // A second --areas would replace the first, and leave its areas uncovered.
  command = cli.read<Command>("blackout", reject_repeats: true) catch e { return cli.report(e) }
  run(command) catch e {
    match e {
      Failure(failure) =>
        io.report(exit_failed, "blackout: {system.unquoted_line(failure.message)}")
      io.Error(reason) => io.report(exit_failed, "blackout: {reason}")
    }
  }
}
