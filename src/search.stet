// Looks for frequencies for as many devices as it can. What it finds is only a proposal, which
// Plan checks.
import ./show { Carrier, DeviceId, Show }
import ./survey { Survey }

pub fn propose(show: Show, take locked: List<Carrier>) -> List<Carrier> {
  var on_air = locked
  fill(show, edit on_air, show.off_air(on_air))
  on_air
}

// Gives each device its lowest clear frequency, if it has one. Commentators go first, and then
// whoever has the fewest to choose from.
fn fill(show: Show, edit on_air: List<Carrier>, waiting: [DeviceId]) {
  queue = waiting.map(id => {
    (not show.devices[id].is_commentator, Survey(show, on_air, id).clear_count(), id)
  })

  for (_, _, id) in queue.sorted() {
    survey = Survey(show, on_air, id)
    if survey.clear.first() is some(run) {
      on_air.push(show.carrier(id, survey.frequency(run.first)))
    }
  }
}
