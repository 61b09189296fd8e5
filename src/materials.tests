import test_tabs { css }
import server/scenarios { anonymous }
import ./main { play }
import ./people { invited }

with scenarios

test "a new library has every chute and no materials, and a visitor can't see even that"
    with test_tabs {
  play(() => {
    tab = invited("ann").open_tab("/")
    expect tab.texts(css("h2"))
      == ["Paper", "Cartons", "Rigid plastics", "Film", "Metals", "Glass", "Residue"]
    expect tab.count(css("h3")) == 0
    expect anonymous().send(Server.materials.list()) fails e and e.kind is :signed_out
  })
}
