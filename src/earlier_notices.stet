// Mail as earlier releases queued it, which is upgraded as it's read.
import json { Json }
import ./notices { Lasts, Mark, Notice }
import ./rows/asks { Stage }

// The first releases saved no `news`, and sent every mail however late it was.
pub data NoticeV1 { user_id: Text, is_owner: Bool, subject: Text, bottle: Text, news: NewsV1? }

pub NoticeV1 is Json

// `other_stage` and `other_undos` are those of the other swap, in a trade. News of an undo left
// them out, and had the stage `promised`.
pub data NewsV1 {
  ask_id: Text,
  stage: Stage,
  other_stage: Stage? = none,
  undos: Int = 0,
  other_undos: Int = 0,
  is_undo: Bool = false,
}

pub fn upgrade(take old: NoticeV1) -> Notice {
  NoticeV1 { user_id, is_owner, subject, bottle, news } = take old
  Notice {
    user_id,
    is_owner,
    subject,
    bottle,
    lasts: news.map(it => lasts(it, is_owner)) else :for_good,
  }
}

fn lasts(news: NewsV1, is_owner: Bool) -> Lasts {
  swap = Mark { ask_id: news.ask_id, undos: news.undos }
  match (news.stage, news.other_stage) {
    (:promised, none) => :while_due_in(swap)
    (:promised, some(:promised)) => :while_both_due_in(swap)
    (:promised, some(:at_counter)) => :while_only_other_held(swap, news.other_undos)
    (:at_counter, none) => :while_held(swap)
    (:at_counter, some(:at_counter)) => :while_held_with_other(swap, news.other_undos)
    (:called_off | :turned_away, _) => :until_another_swap(news.ask_id)

    // Before there was `to_give_back`, an ended swap went straight to `returned`.
    (:to_give_back | :returned, _) if is_owner => :while_to_give_back(news.ask_id)
    else => :for_good
  }
}
