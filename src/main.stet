// The command `reed`, which is the only code that reads or writes anything.
import cli
import io
import scan
import ./pages
import ./pen { Pen }
import ./sheet
import ./tokens { Mistake }

// Draws a calligraphy practice sheet from strokes that are measured in dots of the pen.
data Options {
  source: cli.FileOrDash,  // the sheet's source, or - for standard input
  out: cli.File?,          // where to save the sheet, in place of printing it
  pens: List<pen.Width>,   // a pen's width, in place of the source's
  format: Format?,         // html prints page by page. The default is OUT's ending, or svg
}

Options is cli.Cli {
  source as "FILE", out as "-o --out OUT", pens as "-p --pen MM", format as "--format"
}

type Format = svg | html

type Failure = mistake(Text) | cannot_start(Text) | cannot_write(Text)

fn read_source(options: Options) -> Text {
  bytes = io.reader_or_stdin(options.source.path()).read_all() catch error {
    fail Failure.cannot_start("{error}")
  }

  bytes.into_text() else fail Failure.cannot_start("{options.source.text()} isn't UTF-8 text")
}

// An ending such as .pdf is refused, so that a file's name never hides what's in it.
fn format_for(options: Options) -> Format {
  if options.format is some(format) { return format }
  out = options.out else return :svg
  name = out.text().lower_ascii()
  Format.all.first_where(format => name.ends_with(".{format.name}"))
    else fail Failure.cannot_start("end the name after --out with .svg or .html, or give --format")
}

fn render(source: Str, options: Options, format: Format) -> Text {
  var practice = sheet.read(source)
  if not options.pens.is_empty() { practice.pens = options.pens.map(width => Pen { width }) }
  match format {
    :svg => pages.as_svg(practice)
    :html => pages.as_html(practice)
  }
}

fn describe(mistake: Mistake, file: Str, source: Str) -> Text {
  place = scan.position(source, mistake.at)
  var lines: List<Text> = ["{file}:{place.line}:{place.column}: {mistake.message}"]
  for call in mistake.calls {
    lines.push("  in '{call.text}', called on line {scan.position(source, call.at).line}")
  }

  lines.join("\n")
}

fn refuse_to_overwrite(source: Path, out: Path) {
  is_same = io.is_same_file(source, out) catch error { fail Failure.cannot_write("{error}") }
  if is_same {
    fail Failure.cannot_start("the sheet would overwrite its source")
  }
}

fn run(options: Options) {
  // Nothing is written until the whole sheet has been drawn without a mistake.
  claim before io.save_or_print(_, _) { render returned _ }

  format = format_for(options)
  source = read_source(options)
  if options.source.path() is some(path) and options.out is some(out) {
    refuse_to_overwrite(path, out.path())
  }

  document = render(source, options, format) catch mistake {
    fail Failure.mistake(describe(mistake, options.source.text(), source))
  }

  io.save_or_print(options.out?.path(), add => add(document)) catch error {
    fail Failure.cannot_write("{error}")
  }
}

fn main() -> u8 {
  options = cli.read<Options>("reed") catch error { return cli.report(error) }
  run(options) catch failure {
    (code, message): (u8, Text) = match failure {
      :mistake(text) => (1, text)
      :cannot_start(text) => (2, "reed: {text}")
      :cannot_write(text) => (3, "reed: {text}")
    }

    io.print_error(message)
    return code
  }

  0
}
