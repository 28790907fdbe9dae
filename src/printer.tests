// Prints a lesson as the command does, for the tests that look at a whole sheet.
import ./formats
import ./sheet
import ./viewer { Element, pages_in }

pub fn svg_of(source: Str) -> Text { formats.as_svg(sheet.read(source)) }

pub fn html_of(source: Str) -> Text { formats.as_html(sheet.read(source)) }

// The pages, as a student sees them.
pub fn print(source: Str) -> List<Element> { pages_in(svg_of(source)) }

// The model of a lesson that has only one.
pub fn model_of(source: Str) -> Element {
  [model] = print(source).flat_map(page => page.all("model")) else panic("expected one model")
  model
}
