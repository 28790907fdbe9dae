// A sheet's rows as one pen draws them, before they have their places on a page.
import ./drawing { Drawing }
import ./frame { Frame }
import ./layout { Entry, Place }
import ./sheet { Row }

pub data DrawnRow { caption: Text?, models: List<DrawnModel> }

// `start` is where the origin goes if the figure is first on an indented line.
pub data DrawnModel { drawing: Drawing, start: Place? }

pub fn DrawnRow.new(row: Row, frame: Frame) -> DrawnRow {
  DrawnRow {
    caption: row.caption,
    models: row.models.map(model => DrawnModel {
      drawing: drawing.draw(model.figure, frame.pen),
      start: frame.start_of(model.figure),
    }),
  }
}

// All that the layout needs to know of the row.
pub fn DrawnRow.boxes(self) -> layout.Row {
  layout.Row {
    has_caption: @caption is not none,
    entries: @models.map(model => Entry { ..model.drawing.extents(), start: model.start }),
  }
}
