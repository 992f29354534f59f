// The example in README.md.
import server/scenarios
import /src/main { with_server }
import /src/schedule { Place }
import ./requests {
  choice, expect_unreached, held_by, listed_schedule, plan, sessions, signed_in, team,
}

const example_roster: [u8] = embed "../../example.json"

test "the README's example gives the answers that it shows" with scenarios {
  with_server(() => {
    expect team().put("/campaigns/fall", example_roster.utf8_lossy()).status() == 200
    expect plan().body
      == `{"covered":4,"unreached":1,"sessions_added":[1,2,3,4],"sessions_canceled":[],"placed":["ann","bo","cy","eva"],"moved":[],"lost_place":[]}`
    planned = listed_schedule()
    for i, (id, start, language) in [
      ("ann", "09:00", "en"),
      ("bo", "09:45", "en"),
      ("cy", "10:30", "en"),
      ("eva", "22:00", "es"),
    ] {
      expect planned.places[id] == Place { session: i + 1 }
      expect sessions().text_at("sessions.{i}.session.start") == "2035-11-05T{start}:00.000Z"
      expect planned.sessions[i + 1].language == language
    }

    expect_unreached("minh", :no_language)

    reply = signed_in("ann").put("/me/place", choice(2))
    expect reply.status() == 200 and reply.json_at("confirmed") == "true"
    expect held_by("ann") == Place { session: 2, is_confirmed: true }
    expect held_by("bo") == Place { session: 1 }
  })
}
