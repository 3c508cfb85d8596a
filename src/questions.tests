// Rows move as other people work, so a press can land on the wrong one. The question that follows
// has to say which it was, and confirming it has to act on just that.
import test_tabs { css }
import server/scenarios { TestClient, wait }
import ./account { joined, signed_in }
import ./cast { Cast, new_cast, traders }
import ./main { play }
import ./my_asks { asked }
import ./my_bottles { listed }
import ./swaps { askers_code }
import ./trades { agree, at_the_counter }
import ./counter

with scenarios, test_tabs

// Returns the swap's code.
fn promise(owner: TestClient, shade_id: Str, asker: TestClient) -> Text {
  owner.send(Server.my_bottles.accept(asked(asker, listed(owner, shade_id))))
  askers_code(asker) else panic("accepting gives a code")
}

test "the question about ending a swap names it, and only that one ends though the rows move" {
  play(() => {
    Cast { sam, ann, bo, cy, n3, n4, n5, .. } = new_cast()
    for_3n = promise(ann, n3, bo)
    _ = (promise(ann, n4, cy), promise(ann, n5, joined("di")))
    desk = sam.open_tab("/counter")
    desk.click("End the swap for di")
    expect desk.has_text(css("dialog"), "Nuvo Skin 5N, from ann for di.")

    signed_in("admin").send(Server.counter.check_in(for_3n))
    wait(5s)
    expect desk.texts(css("tbody td:nth-child(3)")) == ["cy", "di", "bo"]
    desk.click("End it")
    expect at_the_counter(sam) == ["ann's 3N at_counter", "ann's 4N promised"]
  })
}

test "on either row of a trade, the question about ending it names both bottles and both people" {
  (button, named): (Text, Text) = each(
    ("End the swap for bo", "Nuvo Skin 3N, from ann for bo, in a trade for bo's Nuvo Skin 2N."),
    ("End the swap for ann", "Nuvo Skin 2N, from bo for ann, in a trade for ann's Nuvo Skin 3N."),
  )

  play(() => {
    people = traders()
    _ = agree(people)
    desk = people.sam.open_tab("/counter")
    desk.click(button)
    expect desk.has_text(css("dialog"), named)
    desk.click("End it")
    expect at_the_counter(people.sam).is_empty()
  })
}
