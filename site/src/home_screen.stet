// The first screen.
import ../../src/account
import ../../src/requests
import ./desk_screen { DeskScreen }
import ./layout { Shell }
import ./my_repair { MyRepair }

view Home() at "/" in Shell {
  live me = await Server.account.me()
  live own = await Server.requests.mine()

  if @me.is_mechanic { <DeskScreen/> } else { <MyRepair own={@own}/> }
}
