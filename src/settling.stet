// Settles where the counts stand, in two rounds. Before the layout, a model only knows its own
// dots, and can still grow. After it, the model has neighbors, and its box is fixed.
import vectors { vec2 }
import ./chain { Chain }
import ./dots { Vector }
import ./drawn { DrawnRow }
import ./layout { Area, Page }
import ./strays

// A row's first model has to share a page with its caption.
pub fn before_layout(edit row: DrawnRow, area: Area) {
  has_caption = row.caption is not none
  for i, edit model in row.models {
    room = if i == 0 and has_caption { area.below_caption() } else { area }
    strays.move(edit model.drawing, neighbors: [], limit: :page(room, model.start))
  }
}

// Any count that's still a stray after this round is tied.
pub fn after_layout(page: Page, edit rows: List<DrawnRow>) {
  models = measured_models(page, rows)
  for model in models {
    neighbors = neighbors_of(model, models)
    edit drawing = rows[model.row].models[model.entry].drawing
    strays.move(edit drawing, neighbors, limit: :own_box)
    strays.tie(edit drawing, neighbors)
  }
}

// A model on a page. Its origin and its dots are both measured from the corner of the page's area.
data Placed { row: Size, entry: Size, origin: Vector, chains: List<Chain> }

// The models on a page that have measures.
fn measured_models(page: Page, rows: [DrawnRow]) -> List<Placed> {
  var models = List<Placed>()
  for line in page.lines {
    for item in line.items {
      gauges = rows[line.row].models[item.entry].drawing.gauges
      if item.is_tracing or gauges.is_empty() { continue }

      origin = vec2(F64(item.x), F64(line.baseline))
      chains = gauges.map(gauge => gauge.chain.moved(origin))
      models.push(Placed { row: line.row, entry: item.entry, origin, chains })
    }
  }

  models
}

// The dots of all the other models, from this one's origin.
fn neighbors_of(model: Placed, models: [Placed]) -> List<Chain> {
  var neighbors = List<Chain>()
  for other in models {
    if other.row == model.row and other.entry == model.entry { continue }
    for chain in other.chains { neighbors.push(chain.moved(model.origin.scale(-1.0))) }
  }

  neighbors
}
