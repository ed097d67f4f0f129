// One trip's catch, by species and day, and its log.
import fields
import extra/data_table { DataTable }
import ../../share/species { Species }
import ../../src/logbook { Entry }
import ../../src/tally { Tally }
import ./labels { day_text, ships_time, SpeciesName, tub_count }
import ./layout { Shell }
import ./log_entries { event_text }

view CatchScreen(trip: Int? = none) at "/catch" in Shell {
  live counted = await Server.tally.of_trip(trip)
  live entries = await Server.logbook.of_trip(trip)
  live total = @counted.rows.sum(row => row.total)

  <title>"Catch"</title>
  <main class="flow">
    <header>
      <hgroup>
        <h1>"Catch of trip {@counted.trip}"</h1>
        <p>"{tub_count(@total)}, {@counted.rows.sum(row => row.landed)} landed"</p>
      </hgroup>
      <div class="row screen-only">
        if @counted.trip > 1 {
          <a class="button" href="/catch?trip={@counted.trip - 1}">"Previous trip"</a>
        }
        if @counted.trip < @counted.last_trip {
          <a class="button" href="/catch?trip={@counted.trip + 1}">"Next trip"</a>
        }
      </div>
    </header>
    <TallyTable counted={@counted} key={@counted.trip}/>
    <section>
      <h2>"Log"</h2>
      <LogTable entries={@entries} key={@counted.trip}/>
    </section>
  </main>
}

data TallyLine { species: Species, total: Int, landed: Int }

TallyLine is fields.Fields

view TallyTable(counted: Tally) {
  live day_columns = counted.days.map(
    day => data_table.column("{day}", day_text(day), numeric: true, has_data: false)
  )
  live columns = [data_table.column("species", "Species")]
    + @day_columns
    + [data_table.column("total", "Total"), data_table.column("landed", "Landed")]
  live lines = counted.rows.map(row => TallyLine {
    species: row.species,
    total: row.total,
    landed: row.landed,
  })

  live table = data_table.table(@lines, line => line.species.name, @columns)

  <data_table.Table
    table={@table}
    label="Tubs by species and catch day"
    empty="No tubs were recorded."
    cards={false}
    class="tally pin-first"
  >
    view cell(line, field) {
      match field {
        "species" => <SpeciesName species={line.species}/>
        "total" => <b>"{line.total}"</b>
        "landed" => "{line.landed}"
        else => "{count_on(counted, line.species, field) else "–"}"
      }
    }
  </data_table.Table>
}

// A day's column is named for its date.
fn count_on(counted: Tally, species: Species, column: Str) -> Text? {
  row = try counted.rows.first_where(it => it.species == species)
  count = row.by_day[try counted.days.find_where(day => "{day}" == column)]
  if count == 0 { none } else { "{count}" }
}

data EntryRow { id: Text, at: Moment, author: Text, what: Text }

EntryRow is fields.Fields

view LogTable(entries: [Entry]) {
  live columns = [
    data_table.column("what", "What", sortable: false, cell_class: "wrap"),
    data_table.column("author", "Who", filter: true),
    data_table.column("at", "When"),
  ]
  live lines = entries.map(it => EntryRow {
    id: it.id,
    at: it.at,
    author: it.author,
    what: event_text(it.event),
  })

  live table = data_table.table(@lines, line => line.id, @columns)

  <DataTable table={@table} label="Log" empty="Nothing has happened yet." class="log">
    view cell(line, field) {
      match field {
        "at" => "{ships_time(line.at)}"
        else => "{@table.cell_text(line, field)}"
      }
    }
  </DataTable>
}
