// Reads a printed sheet back as a viewer would, so that tests can look at what a student sees. It
// shares no code with the program. It panics at any markup that it doesn't know, since that might
// move or hide something.
import html
import vectors { vec2 }
import ./dots { Vector }

// Positions are in millimeters from the top left corner of the element's page.
pub data Element {
  tag: Text,
  class: Text = "",
  attributes: Map<Text, Text> = Map(),  // Its own, and those that it inherits.
  origin: Vector = vec2(0.0, 0.0),
  trails: List<Trail> = [],
  text: Text = "",
  children: List<Element> = [],
}

// One unbroken piece of a path. If it's curved, there are two handles between each two points.
pub data Trail { points: List<Vector>, handles: List<[Vector; 2]> = [], is_closed: Bool = false }

const inherited = "fill stroke stroke-width stroke-dasharray stroke-linejoin paint-order "
  + "font-family font-size text-anchor direction"

const uninherited = "xmlns viewbox class transform width height d x y cx cy r"

// Returns the <svg> elements of an image or a web page.
pub fn images_in(document: Str) -> List<Element> {
  var open: List<Element> = [Element { tag: "document" }]
  for token in html.tokens(document) {
    match token {
      :start(tag) if open.size > 1 or tag.name == "svg" => {
        open.push(element_for(tag, open[open.size - 1]))
        if tag.is_self_closing { close(edit open, tag.name) }
      }
      :end(name) if open.size > 1 => close(edit open, name)
      :text(text) => open[open.size - 1].text.add(text)
      else => {}
    }
  }

  [whole] = open else panic("an element isn't closed")
  whole.children
}

// Returns the pages of an image.
pub fn pages_in(image: Str) -> List<Element> { images_in(image)[0].all("page") }

fn close(edit open: List<Element>, name: Str) {
  element = open.pop() else panic("nothing is open")
  if element.tag != name { panic("an end tag doesn't match") }
  open[open.size - 1].children.push(element)
}

fn element_for(tag: html.Tag, parent: Element) -> Element {
  if not "svg g path circle rect text".words().has(tag.name) { panic("an unknown element") }
  var element = Element { tag: tag.name, class: tag.get("class") else "", origin: parent.origin }
  for name, value in parent.attributes {
    if inherited.words().has(name) { element.attributes[name] = value }
  }

  for (written, value) in tag.attributes {
    name = written.lower_ascii()
    if not inherited.words().has(name) and not uninherited.words().has(name) {
      panic("an unknown attribute")
    }

    element.attributes[name] = value
  }

  if tag.get("transform") is some(transform) and element.class != "page" {
    offset = transform.strip_prefix("translate(")?.strip_suffix(")")
    element.origin = parent.origin + pair_in(offset else panic("an unknown transform"))
  }

  if tag.get("d") is some(path) { element.trails = trails_in(path, element.origin) }
  element
}

fn number_in(text: Str) -> F64 { text.to_float() else panic("expected a number") }

fn pair_in(text: Str) -> Vector {
  (x, some(y)) = text.cut(',') else panic("expected a pair")
  vec2(number_in(x), number_in(y))
}

fn trails_in(path: Str, origin: Vector) -> List<Trail> {
  var trails = List<Trail>(), at = 0
  while at < path.size {
    (command, rest) = (path[at], path[at + 1..])
    values = rest[..rest.bytes.find_where(byte => byte.is_letter()) else rest.size]
    at += 1 + values.size
    if command == 'M' {
      trails.push(Trail { points: values.words().map(word => origin + pair_in(word)) })
    } else {
      trails[trails.size - 1].follow(command, values, origin)
    }
  }

  trails
}

fn Trail.follow(edit self, command: u8, values: Str, origin: Vector) {
  match command {
    'h' => @points.push(@end() + vec2(number_in(values), 0.0))
    'v' => @points.push(@end() + vec2(0.0, number_in(values)))
    'Z' => @is_closed = true
    'C' => {
      [a, b, end] = values.words().map(word => origin + pair_in(word)) else panic("not a cubic")
      @handles.push([a, b])
      @points.push(end)
    }
    else => panic("an unknown command in a path")
  }
}

pub fn Trail.end(self) -> Vector { @points[@points.size - 1] }

// The point at t, from 0 to 1, along one of the trail's curves, by de Casteljau's method.
pub fn Trail.point_at(self, curve: Size, t: F64) -> Vector {
  (a, [b, c], d) = (@points[curve], @handles[curve], @points[curve + 1])
  middle = b.mix(c, t)
  a.mix(b, t).mix(middle, t).mix(middle.mix(c.mix(d, t), t), t)
}

// Everything inside that has this class or this tag, in the order that it's painted.
pub fn Element.all(self, name: Str) -> List<Element> {
  var found = List<Element>()
  for child in @children {
    if child.class == name or child.tag == name { found.push(child) }
    found.append(child.all(name))
  }

  found
}

pub fn Element.only(self, name: Str) -> Element {
  [found] = @all(name) else panic("expected exactly one such element")
  found
}

// A model's counts, in the order of its measures.
pub fn Element.counts(self) -> List<Element> { @children.filter(child => child.tag == "text") }

pub fn Element.get(self, name: Str) -> Str { @attributes.get(name) else panic("no such attribute") }

pub fn Element.number(self, name: Str) -> F64 { number_in(@get(name)) }

pub fn Element.direction(self) -> Str { @attributes.get("direction") else "ltr" }

pub fn Element.center(self) -> Vector { @origin + vec2(@number("cx"), @number("cy")) }

pub fn Element.rings(self) -> List<List<Vector>> {
  @trails.filter(trail => trail.is_closed).map(trail => trail.points)
}

// A sheet has three decimal places, so rounding moves a point by 0.0007 mm at most.
pub fn is_at(printed: Vector, expected: Vector) -> Bool { (printed - expected).length() < 0.001 }

pub fn are_at(printed: [Vector], expected: [Vector]) -> Bool {
  printed.size == expected.size and every i, point in printed { is_at(point, expected[i]) }
}

pub fn distance_to_line(point: Vector, a: Vector, b: Vector) -> F64 {
  if a == b { return (point - a).length() }
  t = ((point - a).dot(b - a) / (b - a).length_squared()).clamp(0.0, 1.0)
  (point - a.mix(b, t)).length()
}

pub fn edges(rings: [List<Vector>]) -> List<(Vector, Vector)> {
  rings.flat_map(ring => List.filled_by(ring.size, i => (ring[i], ring[(i + 1) % ring.size])))
}

// The nonzero rule, as a viewer applies it.
pub fn is_filled(outline: [(Vector, Vector)], point: Vector) -> Bool {
  upward = outline.count(((a, b)) => a.y <= point.y < b.y and (b - a).cross(point - a) > 0.0)
  downward = outline.count(((a, b)) => b.y <= point.y < a.y and (b - a).cross(point - a) < 0.0)
  upward != downward
}

pub data Bounds { low: Vector, high: Vector }

pub fn Bounds.middle(self) -> Vector { @low.mix(@high, 0.5) }

pub fn Bounds.holds(self, other: Bounds) -> Bool {
  @low.min(other.low) == @low and @high.max(other.high) == @high
}

pub fn Bounds.is_clear_of(self, other: Bounds) -> Bool {
  (low, high) = (@low.max(other.low), @high.min(other.high))
  low.x > high.x or low.y > high.y
}

// The box around all that an element paints, with the thickness of its lines.
pub fn Element.bounds(self) -> Bounds {
  edge = if @attributes.has("stroke") { @number("stroke-width") / 2.0 } else { 0.0 }
  points = @extremes().flat_map(point => [point - vec2(edge, edge), point + vec2(edge, edge)])
    + @children.map(child => child.bounds()).flat_map(box => [box.low, box.high])
  var box = Bounds { low: points[0], high: points[0] }
  for point in points {
    box = Bounds { low: box.low.min(point), high: box.high.max(point) }
  }

  box
}

// Text is taken to be 0.6 of its font's size wide for each character, and 0.72 of it high.
fn Element.extremes(self) -> List<Vector> {
  match @tag {
    "circle" => [-@number("r"), @number("r")].map(r => @center() + vec2(r, r))
    "rect" => [@origin, @origin + vec2(@number("width"), @number("height"))]
    "text" => {
      size = vec2(0.6 * F64(@text.char_count()), 0.72).scale(@number("font-size"))
      ahead = match (@get("text-anchor"), @direction()) {
        ("end", "ltr") | ("start", "rtl") => 0.0
        ("middle", _) => size.x / 2.0
        else => size.x
      }

      end = @origin + vec2(@number("x") + ahead, @number("y"))
      [end - size, end]
    }
    else => @trails.flat_map(trail => {
      trail.points
        + List.filled_by(trail.handles.size * 20, i => trail.point_at(i / 20, F64(i % 20) / 20.0))
    })
  }
}
