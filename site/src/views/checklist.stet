// The added rides whose dates already have riding, for the rider to take or leave.
import ../rules/offers { Offer, Ticks, listed }
import ../rules/recorded { Recorded }
import ../state/rider
import ./words { show_date }

pub view Checklist(offered: [Offer], edit ticks: Ticks) {
  live rows = listed(offered)

  if @rows.is_empty() { return }
  <div role="group" aria-labelledby="checklist-title">
    <p id="checklist-title">
      <strong>
        "{@rows.size.with_noun("ride is", "rides are")} on a date that’s in your log."
      </strong>
      " Tick any that it doesn’t have yet."
    </p>
    <ul id="checklist">
      for offer in @rows key offer.checkbox row_height 56 {
        <li>
          <label>
            <input
              type="checkbox"
              checked={offer.is_taken(@ticks)}
              on.change={@ticks[offer.checkbox] = checked}
            />
            <Described offer={offer}/>
          </label>
        </li>
      }
    </ul>
  </div>
}

view Described(offer: Offer) {
  <span>
    <b>"{show_length(offer.found)} on {show_date(offer.found.ride.date)}"</b>
    <small>
      if offer.partner is some(partner) {
        <span class="probable">"Probably the logged {show_length(partner)}. "</span>
      }
      if offer.that_day is some(day) {
        "That day has {rider.unit.show(day.distance)} in {day.rides.with_noun("ride", "rides")}."
      }
    </small>
  </span>
}

// A ride that's left out says so, since it's in neither the square nor its day's total.
fn show_length(found: Recorded) -> Text {
  length = rider.unit.show(found.ride.distance)
  if found.counts(rider.counts_indoor) { length } else { "{length} indoors" }
}
