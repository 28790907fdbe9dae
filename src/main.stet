// The command `reed`, which is the only code that reads or writes anything.
import cli
import file_details
import io
import ./formats
import ./mistakes { Mistake }
import ./pen { Pen }
import ./sheet
import ./tokens

// There's one save in a whole run, and nothing else changes a file.
claim never uses files except [files.read, io.save_or_print]
claim before io.save_or_print(_, _) inside run { not io.save_or_print called }

// It's never to a lesson's name, whether or not there's a lesson there.
claim before io.save_or_print(target, _) {
  if target is some(path) { not path.display().lower_ascii().ends_with(".reed") }
}

// Nothing else is printed either, but for --help.
claim never uses Console except [io.save_or_print, cli.read, cli.report]
claim never uses Stdout except [io.save_or_print, cli.read, cli.report]

// Draws a calligraphy practice sheet from strokes that are measured in dots of the pen.
data Options {
  source: cli.FileOrDash,  // the sheet's source, or - for standard input
  out: cli.File?,          // where to save the sheet, in place of printing it
  pens: List<pen.Width>,   // a pen's width, in place of the source's
  format: Format?,         // html prints page by page. The default is OUT's ending, or svg
}

Options is cli.Cli {
  source as "FILE", out as "-o --out OUT", pens as "-p --pen MM", format as "--format"
}

type Format = svg | html

type Failure = mistake(Text) | cannot_start(Text) | cannot_write(Text)

// `file` is what the text was read from, which may be a pipe or a terminal.
data Source { text: Text, file: io.Stat? }

fn read_source(options: Options) -> Source {
  (bytes, file) = read_bytes(options.source.path()) catch error {
    fail Failure.cannot_start("{error}")
  }

  text =
    bytes.into_text() else fail Failure.cannot_start("{options.source.text()} isn't UTF-8 text")
  Source { text, file }
}

// Standard input can be a file too, as in `reed - -o a.svg < a.svg`. It can't be opened as one if
// it's been read from, or is open for writing.
fn read_bytes(named: Path?) -> (List<u8>, io.Stat?) {
  if named is some(path) { return (io.reader(path).read_all(), io.stat(path)) }
  file = io.open_stdin() else return (io.read_stdin(), io.stat("/dev/stdin"))
  (file.read_all(), file.stat())
}

// An ending such as .pdf is refused, so that a file's name never hides what's in it.
fn format_for(options: Options) -> Format {
  if options.format is some(format) { return format }
  out = options.out else return :svg
  name = out.text().lower_ascii()
  Format.all.first_where(format => name.ends_with(".{format.name}"))
    else fail Failure.cannot_start("end the name after --out with .svg or .html, or give --format")
}

fn render(source: Str, options: Options, format: Format) -> Text {
  var practice = sheet.read(source)
  if not options.pens.is_empty() { practice.pens = options.pens.map(width => Pen { width }) }
  match format {
    :svg => formats.as_svg(practice)
    :html => formats.as_html(practice)
  }
}

fn describe(mistake: Mistake, file: Str, source: Str) -> Text {
  place = tokens.position(source, mistake.at)
  var lines: List<Text> = ["{file}:{place.line}:{place.column}: {mistake.message}"]
  for cause in mistake.causes {
    lines.push("  {cause.text} on line {tokens.position(source, cause.at).line}")
  }

  lines.join("\n")
}

// Any such file may be a lesson, and a pipe doesn't say which one it came from. A save follows a
// link, so the name that it leads to counts too.
fn refuse_lesson_name(out: Path?) {
  named = out else return
  if is_lesson_name(named) or is_lesson_name(file_behind(named)) {
    fail Failure.cannot_start(
      "a sheet is never saved to a name that ends in .reed, "
        + "since it could overwrite its source or another lesson"
    )
  }
}

fn is_lesson_name(path: Path) -> Bool { path.display().lower_ascii().ends_with(".reed") }

fn file_behind(path: Path) -> Path {
  file_details.resolve_link(path) catch error {
    // A save wouldn't replace a file behind these either. It writes to a stream, or it fails.
    if error.reason is :denied | :invalid | :not_folder { return path }
    fail Failure.cannot_write("{error}")
  }
}

// Standard output can be the source too, as in `reed a.reed >> a.reed`. A terminal can safely be
// both.
fn refuse_to_overwrite(source: Source, out: Path?) {
  target = io.stat(out else "/dev/stdout") catch error { fail Failure.cannot_write("{error}") }
  if source.file is some(file)
      and file.kind is :file
      and target is some(other)
      and file.is_same_file(other) {
    fail Failure.cannot_start("the sheet would overwrite its source")
  }
}

fn run(options: Options) {
  // Nothing is written until the whole sheet has been drawn without a mistake.
  claim before io.save_or_print(_, _) { render returned _ }

  // Nor until the place that it goes to has been compared with the source that was read.
  claim before io.save_or_print(target, _) {
    last read_source returned source and refuse_to_overwrite(source, target) returned _
  }

  // This is what the rule on lessons' names, at the top of the file, rests on.
  claim before io.save_or_print(target, _) {
    if target is some(path) { not is_lesson_name(path) }
  }

  // A run that reports no failure has written its sheet.
  claim if succeeds { io.save_or_print returned _ }

  out = options.out?.path()
  refuse_lesson_name(out)
  format = format_for(options)
  source = read_source(options)
  refuse_to_overwrite(source, out)

  document = render(source.text, options, format) catch mistake {
    fail Failure.mistake(describe(mistake, options.source.text(), source.text))
  }

  io.save_or_print(out, add => add(document)) catch error { fail Failure.cannot_write("{error}") }
}

fn main() -> u8 {
  options = cli.read<Options>("reed") catch error { return cli.report(error) }
  run(options) catch failure {
    (code, message): (u8, Text) = match failure {
      :mistake(text) => (1, text)
      :cannot_start(text) => (2, "reed: {text}")
      :cannot_write(text) => (3, "reed: {text}")
    }

    io.print_error(message)
    return code
  }

  0
}
