import ../state/rider

pub view CountIndoor() {
  if not rider.has_indoor_rides { return }
  <label>
    <input type="checkbox" checked={rider.counts_indoor} on.change={rider.count_indoor(checked)}/>
    "Count indoor rides"
  </label>
}
