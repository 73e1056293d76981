import ../rules/distance { Unit }
import ../rules/helpers { ride }
import ./dates { DateOrder }
import ./entries { Entry, quoted }
import ./exports { second_strava_row, strava_heading }
import ./helpers as reading_helpers { rides_in }

fn text_after(text: Str, added: Str) -> Text? {
  with_rides(RideLog { text, zone: "Australia/Sydney" }, rides_in(added), none, none)?.text
}

test "a ride goes straight below lines like it, exactly and with its unit" {
  expect text_after("", "18 May 2024, 30") == "2024-05-18 30 mi\n"
  expect text_after(
    each("2024-05-18 30", "2024-05-18 30\n"),
    "19/05/2024 42,50 km\n2024-05-20 0.000001\n2024-05-21 1.000001 meters",
  ) == "2024-05-18 30\n2024-05-19 42.5 km\n2024-05-20 0.000001 mi\n2024-05-21 1.000001 meters\n"
}

test "below a table or an open quote, rides get a heading, but only once" {
  top = each("{strava_heading}\n{second_strava_row}", "Date,Miles,Notes\n2024-05-19,20,\"wet")
  once = text_after(top, "2024-05-25 61") else panic("it was refused")
  expect text_after(once, "2024-05-26 5")
    == "{top}\nDate Distance\n2024-05-25 61 mi\n2024-05-26 5 mi\n"
}

test "Strava's rides keep their IDs and times, in the order that they came" {
  added = "{strava_heading}\n{second_strava_row}\nDate,Km\n2024-05-20,9\n{strava_heading}\n3,21/05/2024,,,1,1000"
  expect text_after("2024-05-18 30", added) == """
    2024-05-18 30
    Activity ID,Activity Date,Distance
    2,2024-05-18 9:00:00 PM,60 km
    Date Distance
    2024-05-20 9 km
    Activity ID,Activity Date,Distance
    3,2024-05-21,1 km

    """
}

test "if a ride is indoor, it and those that are added with it are written with their sports" {
  added = "Sport,Date,Km\nVirtual Cycling,2024-05-20,9\nMTB,2024-05-21,7\n"
    + "{strava_heading}\n3,22/05/2024,Zwift,VirtualRide,1,1000\n{second_strava_row}"
  expect text_after("2024-05-18 30", added) == """
    2024-05-18 30
    Date,Distance,Activity Type
    2024-05-20,9 km,Indoor Ride
    2024-05-21,7 km,Ride
    Activity ID,Activity Date,Distance,Activity Type
    3,2024-05-22,1 km,Indoor Ride
    2,2024-05-18 9:00:00 PM,60 km,Ride

    """
}

test "a log takes a zone only if it has none, and its own rides stay where they are" {
  log = RideLog { text: "{strava_heading}\n{second_strava_row}" }
  more = [Recorded { ride: ride("2024-06-01", 5.0) }]
  expect with_rides(log, more, none, "Australia/Sydney") is some(kept) and kept.zone is none
  expect with_rides(log, more, "Asia/Tokyo", "Australia/Sydney")?.zone == "Asia/Tokyo"
  expect with_rides(log, more, "Europe/London", each("Australia/Sydney", none)) is none
  expect with_rides(RideLog { ..log, zone: "UTC" }, more, "Asia/Tokyo", none)?.zone == "UTC"
}

const scraps: List<Text> = [
  "Date,Km\n",
  "Date;Notes;Distance\n",
  "Date Distance (ft)\n",
  "Datum,Minuten,Strecke\n",
  "{strava_heading}\n",
  "Activity ID,Activity Date,Distance\n",
  "{second_strava_row}\n",
  "My rides\n",
  "Date,Distance,Activity Type\n",
  "Date,Distance,Notes\n",
  "2024-05-18,8,Indoor Ride\n",
  "2024-05-18,40",
  "03/04/2024;wet;7",
  "2024-05-18 9",
  ",",
  ";",
  "\t",
  "\"",
  "\n",
  "\r",
  "\u{feff}",
]

const odd_ids: List<Text> = [
  "1",
  "",
  "1.2E+10",
  "1,2",
  `a ""b""`,
  "a\nb",
  "a;b;c;d",
  "Date;Km;",
  "=1",
  "\u{feff}",
]

// A row with an `id` is Strava's.
data Row { entry: Entry, id: u8?, is_indoor: Bool }

fn Row.write(self, order: DateOrder) -> Text {
  when = quoted(@entry.date_text(order))
  distance = quoted("{@entry.figure()} {@entry.unit.written}")
  sport = if @is_indoor { "VirtualRide" } else { "Ride" }
  pick = @id else return "Date,Distance,Sport\n{when},{distance},{sport}\n"
  "{strava_heading}\n{quoted(odd_ids[Int(pick) % odd_ids.size])},{when},Out,{sport},1,{distance}\n"
}

test "whatever a log ends in, rides are never refused, and read as if they'd been pasted apart" (
  picks: List<u8>,
  rows: List<Row>,
  has_indoor: Bool,
  units: (Unit, Unit),
  orders: (DateOrder, DateOrder),
) {
  text = picks.map(pick => scraps[Int(pick) % scraps.size]).join("")
  log = RideLog { text, unit: units.0, order: orders.0, zone: "Australia/Sydney" }

  // Few long lists would have no indoor ride by chance, and such a list is written another way.
  written = rows.map(row => Row { ..row, is_indoor: has_indoor and row.is_indoor }.write(orders.1))
  pasted = RideLog {
    text: "2024-01-01 1\n".repeat(each(0, 1)) + written.join(""),
    unit: units.1,
    order: orders.1,
    zone: log.zone,
  }

  more = pasted.read().recorded
  if more.is_empty() { return }
  joined = with_rides(log, more, none, none) else panic("they were refused")
  for zone in ["Australia/Sydney", "America/Los_Angeles"] {
    expect RideLog { ..joined, zone }.read().recorded
      == RideLog { ..log, zone }.read().recorded + RideLog { ..pasted, zone }.read().recorded
  }
}
