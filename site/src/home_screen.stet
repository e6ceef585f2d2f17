// The first screen.
import ../../src/requests
import ./layout { Shell }
import ./my_repair { MyRepair }

view Home() at "/" in Shell {
  live own = await Server.requests.mine()

  <MyRepair own={@own}/>
}
