import server/scenarios
import ./cartons { CartonDetails, tea }
import ./main { play }
import ./patterns { open_warehouse }

fn coded(code: Str) -> CartonDetails { CartonDetails { ..tea(), code } }

test "a pasted code can't make a twin of a carton" with scenarios {
  play(() => {
    ann = open_warehouse(tea()).ann
    expect ann.send(Server.cartons.add(coded("TEA-12\u{200B}"))) fails e and e.kind is :invalid
    expect ann.send(Server.cartons.list()).size == 1
  })
}
