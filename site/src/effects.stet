// What a change to a booster's way would do to the rides and the handovers, before it's saved.
import ../../share/handover { made_to_miss }
import ../../share/outlook { Outlook }
import ../../share/tracing { left_short, made_ready, Schedule }
import ./trouble { Lines, RideLines }
import ./words

// For what's being tried out. It sorts after every real id, as its own will.
pub const new_id = "~new"

// `changed` is the outlook's schedule as it would be.
pub view Effects(outlook: Outlook, changed: Schedule) {
  live before = outlook.schedule.trips()
  live after = changed.trips()
  live harmed = left_short(@before, @after)
  live mended = made_ready(@before, @after)

  <div class="stack effects" role="status">
    if not @harmed.is_empty() {
      <div class="notice short">
        <strong>"This would leave {@harmed.size.with_noun("ride", "rides")} short"</strong>
        <RideLines outlook={outlook} rides={@harmed.map(trip => trip.ride)}/>
      </div>
    }
    if not @mended.is_empty() {
      <div class="notice ready">
        <strong>"This would make {@mended.size.with_noun("ride", "rides")} ready"</strong>
        <RideLines outlook={outlook} rides={@mended.map(trip => trip.ride)}/>
      </div>
    }
    if @harmed.is_empty() and @mended.is_empty() {
      <p class="muted">"No ride would become ready or short."</p>
    }
    <Misses outlook={outlook} changed={changed}/>
  </div>
}

pub view Misses(outlook: Outlook, changed: Schedule) {
  live missed = made_to_miss(outlook.schedule.attempts(), changed.attempts(), outlook.now)
  live lines = @missed.map(handover => {
    parent = outlook.lists.parent_name(handover.parent)
    Text("{words.day_and_time(handover.errand.at())}, with {parent}")
  })

  if not @missed.is_empty() {
    <div class="notice short misses" role="status">
      <strong>"This would make {@missed.size.with_noun("handover", "handovers")} miss"</strong>
      <Lines lines={@lines}/>
    </div>
  }
}
