// The title and the captions on a printed sheet, in both formats.
import ./pages
import ./sheet
import ./viewer { Element, images_in }

const upright = `stroke s { (0, 5); (0, 0) };`

// Returns the title and the captions of a sheet that has one page.
fn headings_in(source: Str) -> List<Element> {
  practice = sheet.read(upright + source)
  page = images_in(pages.as_svg(practice))[0].only("page")
  expect images_in(pages.as_html(practice)).map(image => image.children) == [page.children]
  rows = page.children[page.children.size - 1]
  (page.children + rows.children).filter(child => child.tag == "text")
}

// On A4 paper.
fn is_against_the_right_margin(heading: Element) -> Bool { heading.bounds().high.x == 198.0 }

test "Arabic headings are set from right to left" {
  headings = headings_in(`
    title "1. الدرس الأول."
    row "حرف الألف، خمس نقاط." s
    row "الدرس 3: Elif" s
    row "Elif ا." s
    row "12." s
    `)

  expect headings.map(heading => heading.direction()) == ["rtl", "rtl", "rtl", "ltr", "ltr"]
  expect headings.all(is_against_the_right_margin)
}
