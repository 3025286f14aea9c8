// What's left to do before someone can plan a ride. It draws nothing once that's all done.
import icons { Icon }
import ../../share/outlook { Outlook }
import ../../share/roster { listed, School }
import ../../share/suggestions { cars_of }

data Step { key text: Text, address: Href, is_done: Bool }

pub view FirstSteps(outlook: Outlook) {
  live steps = steps_for(outlook)

  if @steps.any(step => not step.is_done) {
    <div class="card stack first-steps">
      <h2>"Getting started"</h2>
      <ol>
        for step in @steps {
          <li class.done={step.is_done}>
            <Icon name={if step.is_done { icons.circle_check } else { icons.circle }}/>
            if step.is_done {
              <span>{step.text} <span class="sr-only">" (done)"</span></span>
            } else {
              <a href={step.address}>{step.text}</a>
            }
          </li>
        }
      </ol>
    </div>
  }
}

// An organizer doesn't have to drive, so they aren't asked for a car.
fn steps_for(outlook: Outlook) -> List<Step> {
  lists = outlook.lists
  if not outlook.is_organizer {
    return [
      Step {
        text: "Add the car that you drive",
        address: "/roster",
        is_done: not cars_of(outlook).is_empty(),
      },
    ]
  }

  [
    Step {
      text: "Name the school and set its time zone",
      address: "/roster",
      is_done: lists.school != School {},
    },
    Step {
      text: "List the homes and the children",
      address: "/roster",
      is_done: not lists.children.is_empty(),
    },
    Step {
      text: "List the boosters, and where they start",
      address: "/boosters",
      is_done: not lists.seats.is_empty(),
    },
    Step {
      text: "Invite the other parents",
      address: "/people",
      is_done: listed(lists.parents).size > 1,
    },
  ]
}
