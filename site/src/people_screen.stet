// The organizer's list of accounts. For anyone else the query is refused.
import icons { Icon }
import extra/data_table
import widgets/dialog
import widgets/menus
import widgets/toasts
import ../../src/people { Account }
import ./layout { Field, Shell }

view PeopleScreen() at "/people" in Shell {
  live everyone = await Server.people.list()
  live waiting = @everyone.filter(account => account.standing is :waiting)

  <title>"People"</title>
  <main class="flow">
    <hgroup>
      <h1>"People"</h1>
      <p>"Everyone who is let in can see the children's homes and rides."</p>
    </hgroup>
    if not @waiting.is_empty() {
      <div class="card stack waiting">
        <h2>"Waiting to be let in"</h2>
        <ul class="list">
          for account in @waiting { <Newcomer account={account}/> }
        </ul>
      </div>
    }
    <div class="columns">
      <div class="wide">
        <Accounts accounts={@everyone.filter(account => account.standing is not :waiting)}/>
      </div>
      <InviteForm/>
    </div>
  </main>
}

view Newcomer(account: Account) {
  <li>
    <div>{account.name} <small>{account.email}</small></div>
    <button
      class="ghost"
      aria-label="Turn {account.name} away"
      on.click={await Server.people.turn_away(account.id)}
    >
      "Turn away"
    </button>
    <button aria-label="Let {account.name} in" on.click={await Server.people.let_in(account.id)}>
      "Let in"
    </button>
  </li>
}

view Accounts(accounts: List<Account>) {
  live columns = [
    data_table.column("name", "Name"),
    data_table.column("email", "Email"),
    data_table.column("role", "Role"),
    data_table.actions_column("Options"),
  ]

  live table =
    data_table.table(accounts, it => it.id, @columns, default_sort: "name", is_paged: false)

  <data_table.Table table={@table} label="People in the carpool">
    view cell(account, field) {
      match field {
        "role" => <RoleBadge account={account}/>
        "actions" => if not account.is_me { <AccountMenu account={account}/> }
        else => "{@table.cell_text(account, field)}"
      }
    }
  </data_table.Table>
}

view RoleBadge(account: Account) {
  if account.standing is :left {
    <span class="badge">"Removed"</span>
  } else if account.is_invited {
    <span class="badge warning">"Invited"</span>
  } else if account.role is :organizer {
    <span class="badge primary">"Organizer"</span>
  } else {
    <span class="badge">"Parent"</span>
  }
}

view AccountMenu(account: Account) {
  action remove() {
    skip if running

    question: Text = "Remove {account.name} from the carpool?"
    detail =
      "They'll be signed out, and the rides and handovers that they haven't begun will be canceled."
    if await dialog.confirm(question, detail, accept: "Remove", is_destructive: true) {
      await Server.people.remove(account.id)
    }
  }

  <menus.Menu class="ghost icon" aria-label="Options for {account.name}">
    view label() { <Icon name={icons.ellipsis}/> }
    if account.standing is :left {
      <menus.MenuItem on.click={Server.people.let_in(account.id)}>"Let back in"</menus.MenuItem>
    } else {
      if account.role is :organizer {
        <menus.MenuItem on.click={Server.people.set_role(account.id, :parent)}>
          "Make a parent"
        </menus.MenuItem>
      } else {
        <menus.MenuItem on.click={Server.people.set_role(account.id, :organizer)}>
          "Make an organizer"
        </menus.MenuItem>
      }
      <menus.MenuItem on.click={remove()}>"Remove from the carpool"</menus.MenuItem>
    }
  </menus.Menu>
}

view InviteForm() {
  <form
    class="card"
    on.submit={
      await Server.people.invite(form)
      form.reset()
      toasts.show("The invitation is on its way.", kind: :success)
    }
  >
    <h2>"Invite a parent"</h2>
    <Field label="Their name" name="name" required autocomplete="off"/>
    <Field label="Their email" name="email" type="email" required autocomplete="off"/>
    <button class="primary">"Invite"</button>
  </form>
}
