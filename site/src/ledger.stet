// The table in which each color's parcels are accounted for.
import fields
import extra/data_table
import ./colors { Color }
import ./session

pub data Account { color: Color, made: Int, delivered: Int, out: Int }
pub Account is fields.Fields

pub view Ledger() {
  live accounts = Color.all.map(color => Account {
    color,
    made: session.world.network.made[Int(color)],
    delivered: session.world.network.delivered[Int(color)],
    out: session.world.network.count_out(color),
  })

  live columns = [
    data_table.column("color", "Color", sortable: false),
    data_table.column("made", "Made", sortable: false, numeric: true),
    data_table.column("delivered", "= Delivered", sortable: false, numeric: true),
    data_table.column("out", "+ Out", sortable: false, numeric: true),
  ]
  live table = data_table.table(@accounts, account => account.color.name, @columns)

  <data_table.Table table={@table} label="Parcels" cards={false} class="ledger">
    view cell(account, field) {
      match field {
        "color" => <FocusButton color={account.color}/>
        else => "{@table.cell_text(account, field)}"
      }
    }
  </data_table.Table>
}

view FocusButton(color: Color) {
  <button
    class="focus ghost small ink-{color.name}"
    aria-pressed={session.focus == color}
    data-tip="Look at this color's hill and figures alone"
    on.click={session.toggle_focus(color)}
  >
    <span class="swatch"></span>
    {color.label}
  </button>
}
