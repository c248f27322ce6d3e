// The notebook, which puts the spots from all three sheets side by side.
import fields
import extra/data_table
import ./play
import ./readings { all_samples, readings_of }
import ./sheets { Sample, Sheet }
import ./verdict { dye_names }

data Row { sample: Text, place: Int }
Row is fields.Fields

const sheet_fields: List<Text> = ["first", "second", "third"]

pub view Notebook() {
  live rows =
    List.filled_by(all_samples().size, place => Row { sample: all_samples()[place].label(), place })
  live columns = columns_for(play.dried_sheets, play.game.is_over)
  live table = data_table.table(@rows, row => row.sample, @columns, is_paged: false)

  <section class="panel notebook" aria-label="Notebook">
    <h2>"Notebook"</h2>
    if play.dried_sheets.all(sheet => sheet.is_dry()) and not play.game.is_over {
      <p class="muted">
        "Every spot will be written here once you've run a sheet, so that you can compare one sheet with another."
      </p>
    } else {
      <p class="muted">
        "Distances are in centimeters. A spot that's marked ✕ isn't in the stain."
      </p>
      <data_table.Table table={@table} label="Readings" cards={false} class="pin-first">
        view cell(row, field) { <Cell sample={all_samples()[row.place]} field={field}/> }
      </data_table.Table>
    }
  </section>
}

fn columns_for(sheets: [Sheet], is_over: Bool) -> List<data_table.Column> {
  var columns: List<data_table.Column> = [
    data_table.column("sample", "Sample", sortable: false, width: 104),
  ]
  for i, sheet in sheets {
    if sheet.is_dry() { continue }
    label = "Sheet {i + 1}: {sheet.runs.map(blend => blend.recipe()).join(" → ")}"
    columns.push(data_table.column(sheet_fields[i], label, sortable: false, has_data: false))
  }

  if is_over {
    columns.push(data_table.column("dyes", "Its dyes", sortable: false, has_data: false))
  }

  columns
}

view Cell(sample: Sample, field: Str) {
  if sheet_fields.find(field) is some(index) {
    <span class="spots">
      for i, reading in readings_of(sample, play.dried_sheets[index], play.dried_sheets, play.wash)
          key i {
        <span class="spot dye-{reading.spot.hue.name}" class.stray={reading.is_stray}>
          if reading.is_stray { "✕ " }
          "{reading.spot.hue.name} {reading.spot.distances.map(distance => "{distance}").join("→")}"
        </span>
      }
    </span>
  } else if field == "dyes" {
    <span class="dyes">{dye_names(sample.dyes(play.wash), "and")}</span>
  } else {
    <strong>{sample.label()}</strong>
  }
}
