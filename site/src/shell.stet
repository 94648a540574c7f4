// The frame around the screens that need an account.
import avatar { Avatar }
import icons { Icon }
import router
import ../../src/account
import ../../src/people
import ../../src/queue
import ../../src/roles { Role }
import ./layout { Layout }
import ./wording

pub view Shell(children: view()) in Layout {
  live me = await Server.account.me()

  // This keeps every screen up to date with what the others do.
  task live { await Server.follow_changes() }

  <div class="shell side">
    <header class="dark">
      <a class="brand" href="/"><Icon name={icons.aperture}/>"Ask Before They Retire"</a>
      if @me.role is not :newcomer { <Navigation role={@me.role}/> }
      <div class="row whoami">
        <a href="/account" aria-label="Your account">
          <Avatar name={@me.name}/>
          <span class="wide-only">{@me.name}<small>{wording.role(@me.role)}</small></span>
        </a>
        <button class="ghost icon" aria-label="Sign out" on.click={Server.sign_out("/")}>
          <Icon name={icons.log_out}/>
        </button>
      </div>
    </header>
    <main class="flow">children()</main>
  </div>
}

view Navigation(role: Role) {
  live waiting = Server.queue.waiting()

  <nav>
    if role is :veteran or @waiting?.to_answer is not none {
      <NavLink section="queue" label="My queue" count={@waiting?.to_answer else 0}>
        <Icon name={icons.hourglass}/>
      </NavLink>
    }
    if role is :apprentice or (@waiting?.to_try else 0) > 0 {
      <NavLink section="mine" label="My questions" count={@waiting?.to_try else 0}>
        <Icon name={icons.message_circle_question_mark}/>
      </NavLink>
    }
    <NavLink section="questions" label="Board"><Icon name={icons.layout_list}/></NavLink>
    <NavLink section="lessons" label="Lessons"><Icon name={icons.calendar_clock}/></NavLink>
    <NavLink section="timeline" label="Timeline"><Icon name={icons.chart_gantt}/></NavLink>
    <NavLink section="handbook" label="Handbook"><Icon name={icons.book_open}/></NavLink>
    <NavLink section="skills" label="Skills"><Icon name={icons.hand}/></NavLink>
    if role is :foreman { <PeopleLink/> }
  </nav>
}

view PeopleLink() {
  live newcomers = Server.people.newcomer_count()

  <NavLink section="people" label="People" count={@newcomers else 0}>
    <Icon name={icons.users}/>
  </NavLink>
}

// `count` is how many things are waiting there, and the children are the icon.
view NavLink(section: Str, label: Str, count: Int = 0, children: view()) {
  <a href="/{section}" aria-current={if router.segments().first() == section { "page" }}>
    children()
    <span>{label}</span>
    if count > 0 { <span class="count">"{count}"</span> }
  </a>
}
