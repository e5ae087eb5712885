// The table of who has scored what.
import avatar { Avatar }
import extra/data_table
import ../../share/history { Entry }
import ../../share/standings { standings }
import ./spotlight { Spotlight }

pub view Scoreboard(history: [Entry], spotlight: Spotlight?, on.pick: Spotlight) {
  live columns = [
    data_table.column("name", "Quilter", sortable: false, cell_class: "wrap"),
    data_table.column("patches", "Patches", sortable: false, cell_class: "wide-only"),
    data_table.column("patterns", "Patterns", sortable: false, cell_class: "wide-only"),
    data_table.column("points", "Points", sortable: false, cell_class: "card-top"),
  ]
  live table = data_table.table(standings(history), row => row.id, @columns)

  if history.is_empty() {
    <p class="empty">"Nobody has sewn anything yet."</p>
  } else {
    <data_table.Table table={@table} label="Scores" class="scoreboard">
      view cell(row, field) {
        if field == "name" {
          <button
            class="plain quilter"
            aria-label="Show {row.name}'s patches"
            aria-pressed={spotlight == Spotlight.quilter(row.id)}
            on.click={on.pick(:quilter(row.id))}
          >
            <span class="place">{row.place}</span>
            <Avatar name={Str(row.name)}/>
            <span class="name">{row.name}</span>
          </button>
        } else if field == "points" {
          <strong>{row.points.with_commas()}</strong>
        } else {
          "{@table.cell_text(row, field)}"
        }
      }
    </data_table.Table>
    if @table.page_count > 1 { <data_table.Footer table={@table}/> }
    <small class="muted">"Pick a name to see that person's patches."</small>
  }
}
