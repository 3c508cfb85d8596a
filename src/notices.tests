import server/scenarios { Checkpoint, checkpoint, last_as_reply, set_peer, wait }
import ./account { joined, signed_in }
import ./counter { promise_to_bo }
import ./main { play }
import ./my_asks { asked }
import ./people { Ending, end_swap }
import ./swaps { rivals }
import ./my_bottles

with scenarios

// Lets any earlier mail go out first.
pub fn from_now() -> Checkpoint {
  wait(30s)
  checkpoint()
}

pub fn mail_to(name: Str, since: Checkpoint) -> List<Text> {
  wait(30s)
  since.outgoing_calls("MAIL {name}@example.com")
    .map(call => last_as_reply([call]).body.replace("\r", ""))
}

test "an owner is mailed once about each asker, however often they ask" {
  play(() => {
    (people, di) = (rivals(), joined("di"))
    since = from_now()
    for _ in 0..3 { di.send(Server.my_asks.retract(asked(di, people.bottle))) }
    expect mail_to("ann", since) == [
      "Someone has asked for your bottle: Aurelle Silk Sand.\n\nhttps://app.example/my-bottles\n",
    ]
    expect mail_to("di", since).is_empty()
  })
}

test "an asker is mailed when they're accepted and when the bottle is in, without the code" {
  play(() => {
    people = rivals()
    since = from_now()
    code = promise_to_bo(people)
    wait(1m)
    signed_in("admin").send(Server.counter.check_in(code))
    expect mail_to("bo", since) == [
      "The owner said yes, and your code is ready: Aurelle Silk Sand.\n\nhttps://app.example/my-asks\n",
      "Your bottle is ready to collect: Aurelle Silk Sand.\n\nhttps://app.example/my-asks\n",
    ]
    expect mail_to("ann", since).is_empty() and mail_to("cy", since).is_empty()
  })
}

test "when one of the two calls a swap off, the other is mailed, even after an outage" {
  play(() => {
    people = rivals()
    _ = promise_to_bo(people)
    wait(30s)
    set_peer("smtp", :down)
    people.bo.send(Server.swaps.call_off(people.bos_ask))
    since = from_now()
    set_peer("smtp", :ok)
    wait(20m)
    expect mail_to("ann", since).map(text => text.starts_with("Your swap has been called off"))
      == [true]
    expect mail_to("bo", since).is_empty()
  })
}

test "each end of a swap mails just the people who need to know, and names nobody" {
  set_time_limit(2m)
  (called_off, ready) = ("Your swap has been called off", "Your bottle is ready to collect")
  (ending, to_owner, to_asker): (Ending, List<Text>, List<Text>) = each(
    (Ending.called_off, [], [called_off]),
    (Ending.ended_by_staff, [called_off], [called_off]),
    (Ending.turned_away, [], ["The bottle didn't pass the counter's check"]),
    (Ending.collected, [], [ready]),
    (
      Ending.never_collected,
      ["Your bottle wasn't collected, so please take it back"],
      [ready, "The counter is no longer holding your bottle"],
    ),
  )

  play(() => {
    people = rivals()
    (code, since) = (promise_to_bo(people), from_now())
    end_swap(ending, people.ann, signed_in("admin"), code)
    expect mail_to("ann", since) == to_owner.map(subject => mail_text(subject, "my-bottles"))
    expect mail_to("bo", since) == to_asker.map(subject => mail_text(subject, "my-asks"))
    expect mail_to("cy", since).is_empty()
  })
}

fn mail_text(subject: Str, screen: Str) -> Text {
  "{subject}: Aurelle Silk Sand.\n\nhttps://app.example/{screen}\n"
}

// ## Mail that's held up

test "after an outage, an asker isn't told that a swap is on once it's been called off" {
  play(() => {
    people = rivals()
    wait(30s)
    set_peer("smtp", :down)
    _ = promise_to_bo(people)
    wait(5m)
    people.ann.send(Server.swaps.call_off(people.bos_ask))
    since = from_now()
    set_peer("smtp", :ok)
    wait(20m)
    expect mail_to("bo", since) == [mail_text("Your swap has been called off", "my-asks")]
  })
}

test "after an outage, an owner isn't told that a swap is off once they've agreed another" {
  play(() => {
    people = rivals()
    _ = promise_to_bo(people)
    wait(30s)
    set_peer("smtp", :down)
    people.bo.send(Server.swaps.call_off(people.bos_ask))
    people.ann.send(Server.my_bottles.accept(people.cys_ask))
    since = from_now()
    set_peer("smtp", :ok)
    wait(20m)
    expect mail_to("ann", since).is_empty()
  })
}
