// The little SVG that the sheets need. Lengths are in millimeters, and angles are in degrees
// clockwise from the top.
import markup

// A page fits on both A4 and US Letter paper.
pub const page_width = 210
pub const page_height = 279

pub fn decimal(value: F64) -> Text {
  // Adding zero turns a rounded -0 into 0.
  "{(value * 100.0).round() / 100.0 + 0.0}"
}

// Returns a point's coordinates, as a path writes them.
pub fn polar(radius: F64, degrees: F64) -> Text {
  angle = degrees.to_radians()
  "{decimal(radius * angle.sin())},{decimal(-radius * angle.cos())}"
}

pub fn moved(x: Int, y: Int, parts: [Html], scale: F64 = 1.0) -> Html {
  "<g transform=\"translate({x} {y}) scale({decimal(scale)})\">\n{parts}</g>\n"
}

// Moves the parts out from the origin at this angle, and leaves them upright.
pub fn moved_out(radius: F64, degrees: F64, parts: [Html]) -> Html {
  "<g transform=\"translate({polar(radius, degrees)})\">{parts}</g>\n"
}

pub fn turned(degrees: F64, parts: [Html]) -> Html {
  "<g transform=\"rotate({decimal(degrees)})\">{parts}</g>\n"
}

pub table Style | weight: Str | color: Str {
  plain         | "normal"    | "#222"
  bold          | "bold"      | "#222"
  faint         | "normal"    | "#888"
  guide         | "bold"      | "#c00"
}

// Returns a line of text, centered on `x = 0` and on `y`.
pub fn label(text: Str, y: F64, size: F64, style: Style = :plain) -> Html {
  // Not every program that prints SVG can center text vertically, so the baseline is set here.
  baseline = decimal(y + 0.36 * size)
  "<text y=\"{baseline}\" font-size=\"{decimal(size)}\" font-weight=\"{style.weight}\" fill=\"{style.color}\">{text}</text>"
}

// Returns a whole sheet. In `parts`, `x = 0` is the middle of the page and `y = 0` is its top.
pub fn page(title: Str, parts: [Html]) -> Html {
  """
    <svg xmlns="http://www.w3.org/2000/svg" width="{page_width}mm" height="{page_height}mm"
      viewBox="0 0 {page_width} {page_height}" font-family="Helvetica, Arial, sans-serif" text-anchor="middle">
    <title>{title}</title>
    <rect width="{page_width}" height="{page_height}" fill="#fff"/>
    {moved(page_width / 2, 0, parts)}</svg>

    """
}

// Returns a sheet as a file of its own. It has its margins already, so it asks for none from a
// browser, which would shrink it to fit inside them. An Html can't have a style inside an SVG.
pub fn file(sheet: Html) -> Text {
  sheet.xml().replace("</title>", "</title>\n<style>@page \{ margin: 0 }</style>")
}

// Returns a web page that prints these sheets, one to a page. It names no size of paper, so the
// printer's own is used. Each sheet's blank foot is trimmed, since one that only just fitted on
// Letter could spill onto a second page. Its sides are clipped for a like reason: a browser shrinks
// what's too wide.
pub fn print_job(title: Str, pages: [Html]) -> Text {
  var sheets = List<Html>()
  for sheet in pages { sheets.push("<div>{sheet}</div>\n") }
  document: Html = """
    <!doctype html>
    <html lang="en">
    <meta charset="utf-8">
    <title>{title}</title>
    <style>
    @page \{ margin: 0 }
    body \{ margin: 0 }
    div \{ height: 271mm; overflow: hidden; break-inside: avoid }
    div + div \{ break-before: page }
    svg \{ display: block; margin: 0 auto }
    </style>
    <body>
    {sheets}</body>
    </html>

    """
  document.into_text()
}

expect polar(10.0, 0.0) == "0,-10"
expect polar(10.0, 90.0) == "10,0"
expect polar(10.0, 210.0) == "-5,8.66"
expect polar(10.0, 360.0) == "0,-10"
