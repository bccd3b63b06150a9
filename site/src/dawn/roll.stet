// Every resident by name, with where dawn found them.
import fields
import extra/data_table { DataTable }
import ../town/census { RollEntry }
import ../town/outcome { last_frame, minutes_cold, roll_at }
import ../town/roster { HouseholdId, family, home_area }
import ../town/town { Town }
import ../words/names { capitalized, duration, whereabouts }
import ./focus

pub data Row {
  household: HouseholdId,
  name: Text,
  home: Text,
  fate: Text,
  found: Text,
  minutes_cold: Int,
}

pub Row is fields.Fields

fn row_for(entry: RollEntry, town: Town) -> Row {
  id = HouseholdId(entry.resident.household)
  Row {
    household: id,
    name: "{family(id).surname}, {family(id).names[entry.resident.member]}",
    home: capitalized(home_area(id).title),
    fate: entry.fate.label,
    found: capitalized(whereabouts(id, entry.place)),
    minutes_cold: minutes_cold(town, id),
  }
}

fn show_story(id: HouseholdId) {
  focus.follow_household(id)
  Window.scroll_into_view("stories")
}

pub view RollCall(town: Town) {
  live columns = [
    data_table.column("name", "Resident"),
    data_table.column("home", "From", filter: true),
    data_table.column("fate", "At dawn", filter: true),
    data_table.column("found", "Where"),
    data_table.column("minutes_cold", "Time in the cold", numeric: true, searchable: false),
  ]
  live rows = roll_at(town, last_frame).map(entry => row_for(entry, town))
  live table = data_table.table(@rows, row => row.name, @columns, default_sort: "name")

  <section class="panel stack roll">
    <h2>"Roll call: all {@rows.size} accounted for"</h2>
    <DataTable table={@table} label="Residents">
      view cell(row, field) {
        match field {
          "name" => <button class="link" on.click={show_story(row.household)}>{row.name}</button>
          "minutes_cold" => "{duration(row.minutes_cold)}"
          else => "{@table.cell_text(row, field)}"
        }
      }
    </DataTable>
  </section>
}
