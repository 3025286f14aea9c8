// One handover, as the week and its parent's own list show it.
import icons { Icon }
import locale
import ../../share/handover { Attempt }
import ../../share/outlook { Outlook }
import ./handover_dialogs { CancelHandover }
import ./parts { Address, SeatTag, SpotIcon }
import ./words

pub view HandoverCard(outlook: Outlook, attempt: Attempt) {
  live handover = attempt.handover
  live errand = @handover.errand
  live lists = outlook.lists

  <div
    class="handover-card"
    class.short={attempt.misses()}
    class.ended={outlook.is_done(@handover)}
  >
    <span class="top">
      <strong>{locale.time(@errand.time)}</strong>
      <Progress outlook={outlook} attempt={attempt}/>
    </span>
    <span class="driver" class.me={@handover.parent == outlook.me}>
      <Icon name={icons.hand_helping}/>
      if @handover.parent == outlook.me { "You" } else { {@lists.parent_name(@handover.parent)} }
    </span>
    <SeatTag lists={@lists} seat={@errand.seat}/>
    <small>{words.capitalized(words.way(@lists, @errand))}</small>
    if attempt.misses() {
      <small class="danger">{words.miss(@lists, attempt)}</small>
    }
    <CancelHandover outlook={outlook} handover={@handover}/>
  </div>
}

pub view HandoverSheet(outlook: Outlook, attempt: Attempt) {
  live errand = attempt.handover.errand
  live lists = outlook.lists

  <article class="card sheet handover">
    <header>
      <div>
        <h2>{words.full_day(@errand.date)}</h2>
        <p>"Handover"</p>
        <p class="muted">{locale.time(@errand.time)}</p>
      </div>
      <Progress outlook={outlook} attempt={attempt}/>
    </header>
    if attempt.misses() { <p class="notice short">{words.miss(@lists, attempt)}</p> }
    <ol class="stops">
      for i, (spot, verb) in [(@errand.from, "Pick up"), (@errand.to, "Leave")] key i {
        <li>
          <span class="marker"><SpotIcon spot={spot}/></span>
          <h3>
            {words.spot_name(@lists, spot)}
            if spot is :at(place) { <Address lists={@lists} place={place}/> }
          </h3>
          <p class="task">"{verb} " <SeatTag lists={@lists} seat={@errand.seat}/></p>
        </li>
      }
    </ol>
    <CancelHandover outlook={outlook} handover={attempt.handover}/>
  </article>
}

view Progress(outlook: Outlook, attempt: Attempt) {
  if outlook.is_done(attempt.handover) {
    <span class="badge">
      if attempt.misses() { "Missed" } else { "Done" }
    </span>
  } else if attempt.misses() {
    <span class="badge danger"><Icon name={icons.triangle_alert}/>"Will miss"</span>
  } else {
    <span class="badge">"Planned"</span>
  }
}
