// The warning that a scenario has the same demand as another.
import server/scenarios
import server/scenarios { TestClient }
import ../share/plan { HiddenWeek, Name, Plan, Quantity }
import ./account { joined, signed_in }
import ./examples { Example }
import ./main { play }
import ./teaching { instructor, opened, set_is_open, titled, Twin }
import ./training { place_orders }

pub fn with_demand(title: Name, demand: [Quantity]) -> Plan {
  Plan { ..titled(title), weeks: demand.map(it => HiddenWeek { demand: it, report: title }) }
}

fn twins_of(teacher: TestClient, id: Str) -> List<Twin> { teacher.send(Server.teaching.twins(id)) }

test "a twin has the same demand in every week, whatever else differs" with scenarios {
  play(() => {
    ida = instructor()
    gloves_id = opened(ida, with_demand("Gloves", [10, 20, 30]))
    expect twins_of(ida, gloves_id).is_empty()

    var twin = with_demand("Aprons", [10, 20, 30])
    twin.brief.depot.delay = 2
    expect twins_of(ida, ida.send(Server.teaching.add(twin))) == [:scenario(gloves_id, "Gloves")]

    others: List<List<Quantity>> = [[10, 20, 31], [10, 20, 30, 0], [10, 20], [30, 20, 10]]
    for demand in others {
      expect twins_of(ida, opened(ida, with_demand("Gloves", demand))).is_empty()
    }
  })
}

test "a twin only counts while it's open, or once anyone has started it" with scenarios {
  play(() => {
    (ida, plan) = (instructor(), with_demand("Gloves", [10, 20, 30]))
    (id, other) = (ida.send(Server.teaching.add(plan)), ida.send(Server.teaching.add(plan)))
    expect twins_of(ida, id).is_empty()
    set_is_open(ida, other, true)
    expect twins_of(ida, id) == [:scenario(other, "Gloves")] and twins_of(ida, other).is_empty()
    set_is_open(ida, other, false)
    expect twins_of(ida, id).is_empty()

    set_is_open(ida, other, true)
    place_orders(joined("Ann"), other, [])
    set_is_open(ida, other, false)
    expect twins_of(ida, id) == [:scenario(other, "Gloves")] and twins_of(ida, other).is_empty()
  })
}

test "an example is always a twin, and someone else's scenario is one only for an admin"
    with scenarios {
  example = each(Example.all)
  play(() => {
    (ida, jo) = (instructor(), instructor("Jo"))
    id = ida.send(Server.teaching.add_example(example))
    expect twins_of(ida, id) == [:example(example)]

    (first, second) = (opened(jo, example.plan()), opened(jo, example.plan()))
    title = example.plan().brief.title
    expect twins_of(ida, id) == [:example(example)]
    expect twins_of(signed_in("admin"), id)
      == [:example(example), :scenario(second, title), :scenario(first, title)]
  })
}
