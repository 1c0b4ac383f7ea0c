// How much a change may add.
import ../room
import ../state { State }

pub fn writes_only_with_room(before: State, after: State, user_id: Str) -> Bool {
  asks_nothing = after.questions.all_changes(before.questions, (_, was, now) => {
    now is none or was?.problem == now?.problem
  })

  only_objects = after.history.all_changes(before.history, (_, _, now) => {
    event = now else return true
    event.deed is :objected(_, _, _) or room.taken_by_deed(event.deed) is none
  })

  starts_nothing = after.repairs.all_changes(before.repairs, (_, was, _) => was is not none)
  hands_nothing_over = after.handovers.all_changes(before.handovers, (_, _, _) => false)

  before.room_taken_by(user_id) < room.bytes_per_member
    or (asks_nothing and only_objects and starts_nothing and hands_nothing_over)
}

pub fn fits_its_question(before: State, after: State) -> Bool {
  after.advice.all_changes(before.advice, (_, was, now) => {
    (none, some(given)) = (was, now) else return true
    after.advice_count(given.question_id) <= room.advice_per_question
      and after.advice_count_by(given.author_id, given.question_id) <= room.advice_per_author
  })
}
