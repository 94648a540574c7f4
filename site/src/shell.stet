// The frame around the screens that need an account.
import avatar { Avatar }
import icons { Icon }
import router
import ../../src/account
import ./layout { Layout }
import ./wording

pub view Shell(children: view()) in Layout {
  live me = await Server.account.me()

  // This keeps every screen up to date with what the others do.
  task live { await Server.follow_changes() }

  <div class="shell side">
    <header>
      <a class="brand" href="/"><Icon name={icons.aperture}/>"Ask Before They Retire"</a>
      <nav>
        if @me.role is :apprentice {
          <NavLink section="mine">
            <Icon name={icons.message_circle_question_mark}/>"My questions"
          </NavLink>
        }
        if @me.role is not :newcomer {
          <NavLink section="skills"><Icon name={icons.hand}/>"Skills"</NavLink>
        }
        if @me.role is :foreman {
          <NavLink section="people"><Icon name={icons.users}/>"People"</NavLink>
        }
      </nav>
      <div class="row whoami">
        <a href="/account" aria-label="Your account">
          <Avatar name={@me.name}/>
          <span class="wide-only">{@me.name}<small>{wording.role(@me.role)}</small></span>
        </a>
        <button class="ghost icon" aria-label="Sign out" on.click={Server.sign_out("/")}>
          <Icon name={icons.log_out}/>
        </button>
      </div>
    </header>
    <main class="flow">children()</main>
  </div>
}

view NavLink(section: Str, children: view()) {
  <a href="/{section}" aria-current={if router.segments().first() == section { "page" }}>
    children()
  </a>
}
