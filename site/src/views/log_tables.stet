// The log in figures, by year and by day. Imagined rides are left out.
import fields { Fields }
import time { Date }
import extra/data_table { Table, column }
import widgets/tabs { Panel, Tabs }
import ../rules/distance { Distance }
import ../state/rider
import ./words { show_date }

table Listing | label: Str {
  years       | "Years"
  days        | "Days"
}

data DayRow { rank: Int, date: Date, distance: Distance }
DayRow is Fields

pub view LogTables() {
  var listing = Listing.years

  <section id="figures" class="sheet stack">
    <header>
      <h2>"The road so far"</h2>
      <Tabs
        id="listing"
        aria-label="List by"
        items={Listing.all}
        selected={@listing}
        on.select={@listing = value}
      >
        view label(tab) { {tab.label} }
      </Tabs>
    </header>
    <Panel id="listing">
      match @listing {
        :years => <Years/>
        :days => <Days/>
      }
    </Panel>
  </section>
}

view Years() {
  live columns = [
    column("year", "Year", width: 64),
    column("days", "Days", width: 76),
    column("distance", "Ridden"),
    column("side", "Square", width: 80),
  ]
  live table = data_table.table(
    rider.seasons,
    season => "{season.year}",
    @columns,
    default_sort: "-year",
    is_paged: false,
  )

  <Table table={@table} label="Years" cards={false} style.max-height="29.25rem">
    view cell(season, field) {
      match field {
        "year" => "{season.year}"
        "days" => "{season.days}"
        "distance" => <Ridden distance={season.distance}/>
        else => <span><span class="muted">"+{season.gain} to "</span><b>"{season.side}"</b></span>
      }
    }
  </Table>
}

view Ridden(distance: Distance) {
  live most = max(rider.seasons.map(season => season.distance).max() else 0, 1)

  <span class="ridden">
    <span class="bar wide-only" style.width="{60.0 * F64(distance) / F64(@most)}%"></span>
    "{rider.unit.show(distance)}"
  </span>
}

view Days() {
  live rows = List.filled_by(rider.stairs.days.size, at => {
    day = rider.stairs.days[at]
    DayRow { rank: at + 1, date: day.date, distance: day.distance }
  })

  live columns = [
    column("rank", "Rank", width: 68),
    column("date", "Date", width: 130, numeric: true),
    column("distance", "Ridden", width: 112),
  ]
  live table =
    data_table.table(@rows, row => "{row.date}", @columns, default_sort: "rank", is_paged: false)

  <Table table={@table} label="Days" cards={false} style.max-height="29.25rem">
    view cell(row, field) {
      match field {
        "rank" => <span class="rank" class.in-square={row.rank <= rider.side}>"{row.rank}"</span>
        "date" => "{show_date(row.date)}"
        else => "{rider.unit.show(row.distance)}"
      }
    }
  </Table>
}
