// Sends each person on to the screen that their day starts with. A newcomer waits here.
import icons { Icon }
import router
import ../../src/account
import ./shell { Shell }

view HomeScreen() at "/" in Shell {
  live me = await Server.account.me()

  task go_on {
    restart on @me.role

    match @me.role {
      :newcomer => {}
      :apprentice => router.replace("/mine")
      :veteran => router.replace("/queue")
      :foreman => router.replace("/timeline")
    }
  }

  if @me.role is :newcomer {
    <div class="empty">
      <Icon name={icons.door_closed}/>
      <h1>"You're nearly in"</h1>
      <p>"Ask the foreman to let you in. This page will go on by itself when they have."</p>
    </div>
  }
}
