// Writes a sheet's pages, for each pen in turn, as one SVG image or as a web page.
import markup
import ./pages
import ./sheet { PaperSize, Sheet }

// Returns one SVG image, with its pages one below another.
pub fn as_svg(sheet: Sheet) -> Text {
  (width, height) = sheet.paper.sides()
  var stack = List<Html>()
  for i, page in all_pages(sheet) {
    stack.push("<g class=\"page\" transform=\"translate(0,{i * height})\">\n{page}</g>\n")
  }

  image(width, height * stack.size, Html.join(stack)).xml()
}

// Returns a web page that a browser prints with each page on its own piece of paper.
pub fn as_html(sheet: Sheet) -> Text {
  (width, height) = sheet.paper.sides()
  images = all_pages(sheet).map(page => image(width, height, page))
  document: Html = """
    <!doctype html>
    <meta charset="utf-8">
    <title>{sheet.title else "reed"}</title>
    {page_style(sheet.paper.size, sheet.paper.is_landscape)}
    <style>
    @page \{ margin: 0 }
    body \{ margin: 0 }
    svg \{ display: block; break-inside: avoid }
    svg + svg \{ break-before: page }
    @media screen \{ body \{ background: #8c857b } svg \{ margin: 8mm auto } }
    </style>
    {images}
    """
  document.into_text()
}

// These are written out because a value can't be interpolated into a style sheet.
table page_style(size: PaperSize, is_landscape: Bool) -> Html {
  :a3     | false => "<style>@page \{ size: A3 portrait }</style>"
  :a3     | true  => "<style>@page \{ size: A3 landscape }</style>"
  :a4     | false => "<style>@page \{ size: A4 portrait }</style>"
  :a4     | true  => "<style>@page \{ size: A4 landscape }</style>"
  :a5     | false => "<style>@page \{ size: A5 portrait }</style>"
  :a5     | true  => "<style>@page \{ size: A5 landscape }</style>"
  :letter | false => "<style>@page \{ size: letter portrait }</style>"
  :letter | true  => "<style>@page \{ size: letter landscape }</style>"
}

fn image(width: Int, height: Int, content: Html) -> Html {
  """
    <svg xmlns="http://www.w3.org/2000/svg" width="{width}mm" height="{height}mm" viewBox="0 0 {width} {height}" font-family="serif" stroke-linejoin="round">
    {content}</svg>

    """
}

fn all_pages(sheet: Sheet) -> List<Html> {
  var all = List<Html>()
  for pen in sheet.pens { all.append(pages.for_pen(sheet, pen)) }
  all
}
