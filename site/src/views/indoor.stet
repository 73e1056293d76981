import ../state/rider

pub view CountIndoor() {
  // Ticking the box saves nothing but the choice.
  claim never uses Storage except [rider.count_indoor]

  if not rider.has_indoor_rides { return }
  <label>
    <input type="checkbox" checked={rider.counts_indoor} on.change={rider.count_indoor(checked)}/>
    "Count indoor rides"
  </label>
}
