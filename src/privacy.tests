// These test that a firm's replies are the same, whatever other firms hold.
import server/scenarios { Reply }
import server/two_worlds
import ./clients { entry, grant_body, new_firm, TestFirm }
import ./login { Holder }
import ./scenes { Catalog, with_exchange }

with scenarios

// The sweep below puts every word of its scene in every input of every route. With any more than
// this, it outgrows the test runner.
fn with_tiny_catalog(scene: fn()) {
  with_exchange(Catalog { feeds: ["a"], vendors: ["a"] }, scene)
}

test "no route tells one firm that another has a login and a grant" {
  set_time_limit(10m)
  two_worlds.run(with_tiny_catalog, worlds => {
    (acme, bell) = (new_firm("acme"), new_firm("bell"))
    _ = worlds.secretly(owner: acme.admin, outsiders: [bell.admin], () => {
      login = acme.add_login("a", "a", :terminal)
      acme.admin.post("{login}/grants", grant_body("a", "2027-01-01"))
    })
  })
}

// Takes a firm through its routes, with refusals too, and returns all that it was sent. Between its
// steps, it calls `meanwhile` with the number of the next one.
fn transcript_of(firm: TestFirm, meanwhile: fn(Int)) -> List<Text> {
  TestFirm { admin, path } = firm
  meanwhile(0)
  person = admin.post("{path}/people", `{"reference":"ann","name":"Ann"}`)
  ann = Holder.person(person.text_at("id"))
  posted: List<Reply> = [
    firm.post_login("wire", "ann", ann),
    firm.post_login("tape", "ann", :unlinked),
  ]
  logins = posted.map(reply => "{path}/logins/{reply.text_at("id")}")
  granted = logins.map(login => admin.post("{login}/grants", grant_body("top", "2027-01-01")))
  grants = [0, 1].map(at => "{logins[at]}/grants/{granted[at].text_at("id")}")
  var replies = [person] + posted + granted
  for step in 1..=10 {
    meanwhile(step)
    replies.push(match step {
      1 | 2 => firm.close("2027-01")
      3 => firm.set_holder(logins[1], ann)
      4 => firm.post_login("wire", "ANN", :program)
      5 => admin.put(grants[0], grant_body("depth", "2027-01-01"))
      6 => firm.close("2027-02")
      7 => firm.withdraw(grants[0], "2027-01-31")
      8 => admin.delete(grants[1])
      9 => firm.preview("wire/2027-01", [entry("ANN", ["bonds"], clients.person("person 1", "Bo"))])
      else => firm.load("beam/2027-01", [entry("ann", ["bonds"], clients.person("person 1", "Bo"))])
    })

    replies.push(admin.get("/firms"))
    replies.push(firm.what_if("2027-04", [grants[1]]))
    for rest in [
      "",
      "/appointments",
      "/people",
      "/people/{person.text_at("id")}",
      "/people?reference=person+1",
      "/logins",
      "/logins?vendor=beam&name=ann",
      "/lists?limit=1",
      "/logins?limit=1",
      "/months/2027-01",
      "/months/2027-02/access?limit=1",
      "/months/2027-04/savings",
      "/declarations?limit=1",
      "/declarations/2027-02",
      "/declarations/2027-01/adjustments?limit=1",
    ] {
      replies.push(admin.get("{path}{rest}"))
      while cursor_in(replies[replies.size - 1]) is some(cursor) {
        replies.push(admin.get("{path}{rest}&from={cursor}"))
      }
    }
  }

  in_common_terms(replies, admin.get(path).text_at("name"))
}

fn cursor_in(reply: Reply) -> Text? {
  if reply.body.contains(`"next":"`) { reply.text_at("next") } else { none }
}

// Numbers the ids as they first appear, and leaves out times, the firm's name, and cursors, which
// vary with its own ids. The pages that those lead to are compared instead.
fn in_common_terms(replies: [Reply], name: Str) -> List<Text> {
  var ids = List<Text>(), texts = List<Text>()
  for reply in replies {
    var text = "{reply.status()}"
    for part in reply.body.split('"') {
      if part == name or part.starts_with("2027-03-01T") or cursor_in(reply) == part { continue }
      if part.size >= 32 and not part.has(' ') {
        ids.push_unique(part)
        text.add(" id {ids.find(part) else panic("it's there now")}")
      } else {
        text.add(" {part}")
      }
    }

    texts.push(text)
  }

  texts
}

test "a firm gets the same replies among busy neighbors as it would alone" {
  with_exchange(() => {
    alone = transcript_of(new_firm("solo"), _ => {})

    // The neighbors' rows are on both sides of Bell's, and have the same names.
    (acme, bell, cole) = (new_firm("acme"), new_firm("bell"), new_firm("cole"))
    var neighbors = List<(TestFirm, List<Text>)>()
    for firm in [acme, cole] { neighbors.push((firm, firm.add_ann())) }
    crowded = transcript_of(
      bell,
      step => for (firm, logins) in neighbors {
        if step < 2 { expect firm.close("2027-0{step + 1}").status() == 201 }
        _ = firm.grant(logins[step % 3], ["bonds", "depth", "swaps"][step % 3])
        holder = if step % 2 == 0 { Holder.program } else { firm.add_person("person {step}") }
        expect firm.set_holder(logins[step % 3], holder, "2027-01-{10 + step}").status() == 200
        if step == 8 {
          for list in ["wire/2027-02", "beam/2027-02"] {
            expect firm.load(list, []).status() == 200
          }
        }
      },
    )

    expect crowded.size == alone.size
    for at, text in crowded { expect text == alone[at] }
  })
}
