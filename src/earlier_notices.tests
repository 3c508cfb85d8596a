import ./rows/asks { Ask }
import ./state { State }

// `news` is the JSON that an earlier release saved for it, or "" for none.
fn queued(news: Str, is_owner: Bool) -> Notice {
  fields = `"user_id":"ann","is_owner":` + "{is_owner}" + `,"subject":"Hello","bottle":"3N"`
  json.decode_saved<Notice>("\{{fields}{if news.is_empty() { "" } else { `,"news":` + news }}}")
}

const once_undone = Mark { ask_id: "a", undos: 1 }

test "mail that an earlier release queued keeps its words, and lasts as long as it did" {
  (news, expected): (Text, Lasts) = each(
    ("", Lasts.for_good),
    (`{"ask_id":"a","stage":"waiting"}`, Lasts.for_good),
    (`{"ask_id":"a","stage":"promised"}`, Lasts.while_due_in(Mark { ask_id: "a", undos: 0 })),
    (`{"ask_id":"a","stage":"promised","undos":1,"is_undo":true}`, Lasts.while_due_in(once_undone)),
    (`{"ask_id":"a","stage":"at_counter","undos":1}`, Lasts.while_held(once_undone)),
    (
      `{"ask_id":"a","stage":"promised","other_stage":"promised","undos":1}`,
      Lasts.while_both_due_in(once_undone),
    ),
    (
      `{"ask_id":"a","stage":"promised","other_stage":"at_counter","undos":1,"other_undos":2}`,
      Lasts.while_only_other_held(once_undone, 2),
    ),
    (
      `{"ask_id":"a","stage":"at_counter","other_stage":"at_counter","undos":1,"other_undos":2}`,
      Lasts.while_held_with_other(once_undone, 2),
    ),
    (`{"ask_id":"a","stage":"called_off"}`, Lasts.until_another_swap("a")),
    (
      `{"ask_id":"a","stage":"turned_away","other_stage":"called_off"}`,
      Lasts.until_another_swap("a"),
    ),
    (`{"ask_id":"a","stage":"to_give_back"}`, Lasts.while_to_give_back("a")),
  )

  expect queued(news, true)
    == Notice { user_id: "ann", is_owner: true, subject: "Hello", bottle: "3N", lasts: expected }
}

test "of the mail that an earlier release queued as it ended a swap, only the asker's is sent" {
  var db = State {}
  db.asks.insert("ask", Ask {
    bottle_id: "bottle",
    asker_id: "bo",
    message: "",
    stage: :returned,
    changed_at: Moment.epoch(),
  })

  (is_owner, stage) = (each(true, false), each("returned", "to_give_back"))
  notice = queued(json.fill(`{"ask_id":"ask","stage":?}`, stage), is_owner)
  expect notice.is_current(db) == not is_owner
}
