import server/scenarios { anonymous }
import ./team { Coach, add_coach, first_coach, invite, join, with_server }

with scenarios

fn listed_by(viewer: Coach) -> List<Text> {
  reply = viewer.client.get("/coaches")
  List.filled_by(reply.int_at("items.size"), at => reply.text_at("items.{at}.email"))
}

test "the list has every coach in the order that they were added, and no rider" {
  with_server(() => {
    pat = first_coach()
    expect pat.client.get("/coaches").body
      == `{"items":[{"id":"` + pat.id + `","email":"coach@example.com"}]}`

    (sam, _, _) = (add_coach("sam"), join("ann"), invite("bo"))
    for name in ["al", "zoe", "kim"] { _ = add_coach(name) }
    expect listed_by(sam) == ["coach", "sam", "al", "zoe", "kim"].map(name => team.email_of(name))
    expect pat.client.get("/coaches").text_at("items.1.id") == sam.id
  })
}

test "only a coach sees the list" {
  with_server(() => {
    expect join("ann").client.get("/coaches").status() == 403
    expect anonymous().get("/coaches").status() == 401
  })
}
