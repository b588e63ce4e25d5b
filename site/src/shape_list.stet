// Every shape of a puzzle, in a table that can be searched and sorted.
import fields
import extra/data_table
import widgets/relative_time { RelativeTime }
import ../../share/family { Relative }
import ./counts { gain_text }
import ./pictures { ShapePicture }
import ./words { Words }

data Entry {
  number: Size,
  title: Text,
  path: Text,
  contacts: Int,
  gain: Int,
  finder: Text,
  published_at: Moment,
}

Entry is fields.Fields

const columns = [
  data_table.column("title", "Shape", sortable: false),
  data_table.column("contacts", "Contacts", numeric: true, searchable: false),
  data_table.column("gain", "Change", numeric: true, searchable: false),
  data_table.column("finder", "Found by"),
  data_table.column("published_at", "When", searchable: false),
]

pub view ShapeList(chain: Str, shapes: [Relative], selected: Size, on.select: Size) {
  live entries = shapes.filter_map(shape => {
    Relative { number, path, contacts, finder, published_at, .. } = shape
    Entry {
      number,
      title: shape.title(),
      path,
      contacts,
      gain: try shape.gain(shapes),
      finder,
      published_at,
    }
  })

  live table =
    data_table.table(@entries, entry => "{entry.number}", columns, default_sort: "-contacts")

  <div class="stack">
    <data_table.Search table={@table} label="Search by finder or number"/>
    <data_table.Table table={@table} label="Shapes" empty="No shapes to show." class="shape-list">
      view cell(entry, field) {
        match field {
          "title" => <button
            class="link pick"
            aria-pressed={entry.number == selected}
            on.click={on.select(entry.number)}
          >
            <span class="thumbnail"><ShapePicture chain={chain} path={entry.path}/></span>
            {entry.title}
          </button>
          "gain" => "{gain_text(entry.gain)}"
          "finder" => <Words class="name" text={entry.finder}/>
          "published_at" => <RelativeTime at={entry.published_at} is_past={true}/>
          else => "{@table.cell_text(entry, field)}"
        }
      }
    </data_table.Table>
    <data_table.Footer table={@table}/>
  </div>
}
