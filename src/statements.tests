import server/scenarios { anonymous }
import ./account { joined }
import ./main { play }

test "a new customer has no statements, and a visitor can't ask" with scenarios {
  play(() => {
    expect joined("ann").send(Server.statements.mine()).is_empty()
    expect anonymous().send(Server.statements.mine()) fails e and e.kind is :signed_out
  })
}
