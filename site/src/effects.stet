// What a change to a booster's way would do to the rides and the handovers, before it's saved.
import ../../share/handover { made_to_miss }
import ../../share/outlook { Outlook }
import ../../share/tracing { left_short, made_ready, Schedule }
import ../../share/trip { Trip }
import ./trouble { Lines, RideLines }
import ./words

// For what's being tried out. It sorts after every real id, as its own will.
pub const new_id = "~new"

// `changed` is the outlook's schedule as it would be.
pub view Effects(outlook: Outlook, changed: Schedule) {
  live before = outlook.schedule.trips()
  live after = changed.trips()
  live harmed = left_short(@before, @after)
  live mended = made_ready(@before, @after)

  <div class="stack effects" role="status">
    <LeftShort outlook={outlook} trips={@harmed}/>
    <MadeReady outlook={outlook} trips={@mended}/>
    if @harmed.is_empty() and @mended.is_empty() {
      <p class="muted">"No ride would become ready or short."</p>
    }
    <Misses outlook={outlook} changed={changed}/>
  </div>
}

// ## The notices
// Each draws nothing if it has nothing to list. `noun` is what to call a ride.

pub view LeftShort(outlook: Outlook, trips: List<Trip>, noun: Str = "ride", ...div) {
  if not trips.is_empty() {
    <div class="notice short harmed" ...>
      <strong>"This would leave {trips.size.with_noun(noun, "{noun}s")} short"</strong>
      <RideLines outlook={outlook} rides={trips.map(trip => trip.ride)}/>
    </div>
  }
}

pub view MadeReady(outlook: Outlook, trips: List<Trip>, noun: Str = "ride", ...div) {
  if not trips.is_empty() {
    <div class="notice ready mended" ...>
      <strong>"This would make {trips.size.with_noun(noun, "{noun}s")} ready"</strong>
      <RideLines outlook={outlook} rides={trips.map(trip => trip.ride)}/>
    </div>
  }
}

pub view Misses(outlook: Outlook, changed: Schedule) {
  live missed = made_to_miss(outlook.schedule.attempts(), changed.attempts(), outlook.now)
  live lines = @missed.map(handover => {
    parent = outlook.lists.parent_name(handover.parent)
    Text("{words.day_and_time(handover.errand.at())}, with {parent}")
  })

  if not @missed.is_empty() {
    <div class="notice short misses" role="status">
      <strong>"This would make {@missed.size.with_noun("handover", "handovers")} miss"</strong>
      <Lines lines={@lines}/>
    </div>
  }
}
