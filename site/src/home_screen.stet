// Sends each person to the screen that they use most.
import router
import ../../src/account
import ./layout { Shell }

view HomeScreen() at "/" in Shell {
  live me = await Server.account.me()

  task go_on {
    if @me.is_owner { router.replace("/floor") } else { router.replace("/week") }
  }
}
