// In a scene, time only passes in waits. So with a slow database, a reply's time shows how many
// times the server has asked it something.
import json
import server/scenarios { Reply }
import ./scenes { Workshop, post_history, with_server }

with scenarios

fn time_of(call: fn() -> Reply) -> (Int, Duration) {
  began = Clock.monotonic()
  status = call().status()
  (status, Clock.monotonic() - began)
}

fn coauthors_body(coauthors: [Text]) -> Text { json.object().put("coauthors", coauthors).finish() }

test "whatever a correction says, it takes as long whoever reviews the paper, or did" {
  with_server(() => {
    workshop = Workshop(papers: 1, load_caps: [1, 1, 1, 1, 1])
    expect post_history(workshop.chair, ["a@a.edu", "cy@yale.edu"]).status() == 204
    scenarios.set_peer("sql", :slow(3ms))

    // Signing a caller in sometimes takes an extra round trip, on any route and before the paper is
    // known. That's over by the time that this body has come, which is 40 ms after it began.
    slowly = workshop.author.with_slow_body(50ms)

    for body in [
      Text(`{}`),
      Text(`{"title":"On Cuts"}`),
      Text(`{"title":" ","coauthors":["a@a.edu"]}`),
      Text(`{"abstract":"\u0000","coauthors":["a@a.edu"]}`),
      coauthors_body([]),
      coauthors_body(["a@a.edu"]),
      coauthors_body(["bo@cs.a.edu"]),
      coauthors_body(["cy@yale.edu"]),
      coauthors_body(List.filled_by(100, at => "{at}@nowhere.org")),
    ] {
      var seen = List<(Int, Duration)>()
      for (panel, has_lost_it) in [
        ("", false),
        ("a b c", false),
        ("b c d", false),
        ("c d e", true),
      ] {
        reset = `{"title":"On Flows","coauthors":["di@ucl.ac.uk"]}`
        expect workshop.author.patch("/papers/1", reset).status() == 204
        expect workshop.adjust([(1, panel)]).status() == 204
        if has_lost_it {
          expect workshop.reviewers[4].put("/papers/1/conflict", "").status() == 204
          expect workshop.reviewers[4].delete("/papers/1/conflict").status() == 204
        }

        seen.push(time_of(() => slowly.patch("/papers/1", body)))
      }

      // The scene's network adds a few milliseconds at random. Taking a panel away costs 40.
      (status, first) = seen[0]
      expect seen.all(other => other.0 == status and (other.1 - first).abs() <= 3ms)
      expect first < 230ms
      expect time_of(() => workshop.author.patch("/papers/1", body)).1 < 210ms
    }
  })
}

test "an author can't use up a correction's wait by sending its body slowly" {
  with_server(() => {
    workshop = Workshop(papers: 1, load_caps: [])
    body = coauthors_body([]) + " ".repeat(each(10, 100_000))
    slowly = workshop.author.with_slow_body(100ms)
    (status, time) = time_of(() => slowly.patch("/papers/1", body))
    expect status == 204 and time >= 270ms
  })
}
