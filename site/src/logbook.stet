// A table of the groups that have ridden or walked so far.
import fields
import extra/data_table
import widgets/dialog
import ./day { Group }
import ./state
import ./wording

pub data Entry { hour: Int, group: Text, route: Text, outcome: Text, fare: Int }

pub Entry is fields.Fields

fn entry(group: Group) -> Entry? {
  request = group.request
  (outcome, fare) = match group.fate {
    :undecided => return none
    :rode(word, fare) => (if group.has_hint { "{word} (hinted)" } else { word }, fare)
    :walked(reason) => ("Walked. {wording.why_walked(reason)}", 0)
  }

  Entry {
    hour: request.hour,
    group: "{request.size} {request.name.lower_ascii()}",
    route: wording.route(request.from, request.to),
    outcome,
    fare,
  }
}

pub view Logbook(on.close) {
  live entries = state.day.groups.filter_map(entry)
  live columns = [
    data_table.column("hour", "Came at", width: 90),
    data_table.column("group", "Group", width: 170),
    data_table.column("route", "Route", width: 205),
    data_table.column("outcome", "Word", width: 310, cell_class: "wrap"),
    data_table.column("fare", "Fare", width: 80),
  ]
  live table = data_table.table(@entries, row => row.group, @columns, is_paged: false)

  <dialog.Dialog class="logbook" aria-label="Logbook" on.close={on.close()}>
    <header class="row">
      <h2>"Logbook"</h2>
      <button class="end" on.click={on.close()}>"Close"</button>
    </header>
    if @entries.is_empty() {
      <p>"Each group is written here once it has ridden or walked."</p>
    } else {
      <data_table.Table table={@table} label="Groups" style.max-height="68dvh">
        view cell(row, field) {
          match field {
            "hour" => "{wording.clock(row.hour)}"
            "fare" => "${row.fare}"
            else => "{@table.cell_text(row, field)}"
          }
        }
      </data_table.Table>
    }
  </dialog.Dialog>
}
