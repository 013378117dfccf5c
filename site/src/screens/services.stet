// The week's services, to sort and filter.
import fields
import extra/data_table { DataTable }
import widgets/dialog { Dialog }
import ../rules/calendar { Weekday }
import ../rules/timetable { Line }
import ../rules/towns { Town }

data Service { from: Text, to: Text, by: Text, evenings: Text, nights: Int }
Service is fields.Fields

const services: List<Service> =
  Line.all.flat_map(line => [service(line, line.a), service(line, line.b)])

fn service(line: Line, from: Town) -> Service {
  evenings = Weekday.all.filter(day => line.leaves(from, day)).map(day => day.short())
  Service {
    from: from.title,
    to: line.other_end(from).title,
    by: line.vehicle.name,
    evenings: if evenings.size == 7 { "Every day" } else { evenings.join(" ") },
    nights: line.nights,
  }
}

pub view TimetableScreen(on.close) {
  live columns = [
    data_table.column("from", "From", width: 100),
    data_table.column("to", "To", width: 100),
    data_table.column("by", "By", width: 70),
    data_table.column("evenings", "Leaves at dusk on", sortable: false, width: 225),
    data_table.column("nights", "Nights", width: 85, numeric: true, searchable: false),
  ]
  live table = data_table.table(
    services,
    it => "{it.from} to {it.to}",
    @columns,
    default_sort: "from",
    is_paged: false,
  )

  <Dialog class="baize" aria-label="Timetable" on.close={on.close()}>
    <h2>"Timetable of the mails"</h2>
    <div class="sheet">
      <data_table.Search table={@table} label="Find a town"/>
      <data_table.Table
        table={@table}
        label="Services"
        cards={false}
        style.height="min(460px, 100dvh - 260px)"
      />
    </div>
    <footer><button class="primary" on.click={on.close()}>"Back to the desk"</button></footer>
  </Dialog>
}
