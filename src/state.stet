// What the server saves, and the rules that every change has to follow. Rows are held in memory,
// and each change is synced to a log on disk before the reply is sent.
import time
import server/attachments
import server/members
import server/saved_state
import server/store
import ../share/trades { Trade }
import ./records {
  Advice, Content, Event, Handover, Qualification, Question, RegisterEntry, Repair, UserName,
  name_key,
}
import ./roles { Role }
import ./room
import ./rules/advice_rules
import ./rules/clearance_rules
import ./rules/handover_rules
import ./rules/history_rules
import ./rules/name_rules
import ./rules/objection_rules
import ./rules/question_rules
import ./rules/register_rules
import ./rules/repair_rules
import ./rules/room_rules
import ./rules/signature_rules
import ./workshop_time

// Every member may see all of these rows. Email addresses are kept with the accounts, and not here.
pub type State {
  // By user id.
  pub names: store.Table<Text, UserName, store.InMemory, NameIndexes> = store.Table(),

  // By id, oldest first.
  pub questions: store.Table<Text, Question, store.InMemory, QuestionIndexes> = store.Table(),
  pub advice: store.Table<Text, Advice, store.InMemory, AdviceIndexes> = store.Table(),

  // By advice id, oldest first.
  pub history: store.Table<(Text, Text), Event, store.InMemory, HistoryIndexes> = store.Table(),

  // By user id and trade name.
  pub qualifications: store.Table<(Text, Text), Qualification> = store.Table(),
  pub register_log: store.Table<Text, RegisterEntry> = store.Table(),  // by id, oldest first

  // Each registration as it's shown, by its key.
  pub aircraft: store.Table<Text, Text> = store.Table(),

  // By id, oldest first.
  pub repairs: store.Table<Text, Repair, store.InMemory, RepairIndexes> = store.Table(),

  // By repair id, and numbered from 0. There may be thousands, so they aren't in the repair's row.
  pub handovers: store.Table<(Text, Int), Handover, store.InMemory, HandoverIndexes> =
    store.Table(),

  // The time of each entry in the history that alarm_mail.stet has yet to follow up, by advice id
  // and the entry's number.
  pub follow_ups: store.Table<(Text, Int), Moment, store.InMemory, FollowUpIndexes> = store.Table(),
}

pub State is store.Tables

pub data NameIndexes { name: store.Index<Text> }

// This isn't `add_unique`, since some accounts may share a name (rules/name_rules.stet).
pub NameIndexes is store.Indexes<Text, UserName> {
  fn add_keys(edit self, _id: Text, name: UserName) { @name.add(name_key(name)) }
}

pub data QuestionIndexes { asker: store.Index<Text> }

pub QuestionIndexes is store.Indexes<Text, Question> {
  fn add_keys(edit self, _id: Text, question: Question) {
    @asker.add_amount(question.asker_id, room.taken_by_question(question.problem))
  }
}

pub data AdviceIndexes { question: store.Index<Text>, question_author: store.Index<(Text, Text)> }

pub AdviceIndexes is store.Indexes<Text, Advice> {
  fn add_keys(edit self, _id: Text, advice: Advice) {
    @question.add(advice.question_id)
    @question_author.add((advice.question_id, advice.author_id))
  }
}

pub data HistoryIndexes { writer: store.Index<Text> }

pub HistoryIndexes is store.Indexes<(Text, Text), Event> {
  fn add_keys(edit self, _key: (Text, Text), event: Event) {
    if room.taken_by_event(event) is some(bytes) { @writer.add_amount(event.actor_id, bytes) }
  }
}

pub data RepairIndexes {
  advice: store.Index<Text>,
  aircraft: store.Index<Text>,
  starter: store.Index<Text>,
  under_way: store.Index<(Text, Text)>,
}

pub RepairIndexes is store.Indexes<Text, Repair> {
  fn add_keys(edit self, _id: Text, repair: Repair) {
    @advice.add(repair.advice_id)
    @aircraft.add(repair.aircraft_key)
    @starter.add_amount(repair.starter_id, room.bytes_per_repair)
    if repair.ending is none { @under_way.add((repair.aircraft_key, repair.advice_id)) }
  }
}

pub data HandoverIndexes { doer: store.Index<Text>, receiver: store.Index<(Text, Text)> }

pub HandoverIndexes is store.Indexes<(Text, Int), Handover> {
  fn add_keys(edit self, key: (Text, Int), handover: Handover) {
    @doer.add_amount(handover.by_id, room.bytes_per_handover)
    @receiver.add((key.0, handover.to_id))
  }
}

pub data FollowUpIndexes { due: store.Due }

pub FollowUpIndexes is store.Indexes<(Text, Int), Moment> {
  fn add_keys(edit self, _key: (Text, Int), at: Moment) { @due.add(at) }
}

// Whether any account but this person's has the name.
pub fn State.is_name_taken(self, name: Str, person_id: Str) -> Bool {
  // The rules and the code both call this, so only this claim would notice a mistake in it.
  claim result == any id: Text {
    id != person_id and @names.row(id) is some(theirs) and name_key(theirs) == name_key(name)
  }

  @names.all_with_key(it => it.name, name_key(name)).keys().any(id => id != person_id)
}

pub fn State.room_taken_by(self, person_id: Str) -> Int {
  Int(@questions.sum_by(it => it.asker, person_id))
    + @history.sum_by(it => it.writer, person_id)
    + @repairs.sum_by(it => it.starter, person_id)
    + @handovers.sum_by(it => it.doer, person_id)
}

pub fn State.title_of(self, question_id: Str) -> Text {
  @questions.read(question_id, it => copy it.problem.title) else panic("that question isn't saved")
}

pub fn State.advice_count(self, question_id: Str) -> Int {
  @advice.count_by(it => it.question, question_id)
}

pub fn State.advice_count_by(self, author_id: Str, question_id: Str) -> Int {
  @advice.count_by(it => it.question_author, (question_id, author_id))
}

// Gives a question's advice with its ids, oldest first.
pub fn State.advice_on(self, question_id: Str) -> List<(Text, Advice)> {
  claim every (id, advice) in result {
    identical(@advice.row(id), some(advice)) and advice.question_id == question_id
  }

  claim every id: Text {
    if @advice.row(id)?.question_id == question_id {
      any found in result { found.0 == id }
    }
  }

  claim every i, found in result {
    every j in 0..i { result[j].0 != found.0 }
  }

  @advice.all_with_key(it => it.question, question_id).to_list()
}

// Gives just the ids, oldest first.
pub fn State.advice_ids_on(self, question_id: Str) -> List<Text> {
  claim every id: Text {
    result.has(id) == (@advice.row(id)?.question_id == question_id)
  }

  @advice.all_with_key(it => it.question, question_id).keys()
}

pub fn State.has_advice(self, question_id: Str) -> Bool {
  claim result == any id: Text { @advice.row(id)?.question_id == question_id }

  @advice_count(question_id) > 0
}

pub fn State.history_size(self, advice_id: Str) -> Size { @history.count_under(advice_id) }

// What the advice said as of one entry in its history, if that entry gave it or edited it.
pub fn State.words_at(self, advice_id: Str, entry_id: Str) -> Content? {
  event = try @history.get((advice_id, entry_id))
  if event.deed is :gave(content) | :edited(content, _) { content } else { none }
}

pub fn State.has_repairs(self, advice_id: Str) -> Bool {
  @repairs.count_by(it => it.advice, advice_id) > 0
}

pub fn State.registration_of(self, repair: Repair) -> Text {
  @aircraft.get(repair.aircraft_key) else panic("an aircraft is saved with its first repair")
}

pub fn State.handover_count(self, repair_id: Str) -> Size { @handovers.count_under(repair_id) }

// The id of its present repairer.
pub fn State.repairer_of(self, id: Str, repair: Repair) -> Text {
  // The rules and the code both call this, so only these claims would notice a mistake in it.
  claim if @handovers.count_under(id) == 0 { result == repair.starter_id }
  claim if @handovers.row((id, @handovers.count_under(id) - 1)) is some(last) {
    result == last.to_id
  }

  @handovers.get((id, @handover_count(id) - 1))?.to_id else repair.starter_id
}

pub fn State.has_been_repairer(self, person_id: Str, id: Str, repair: Repair) -> Bool {
  // The rules and the code both call this, so only this claim would notice a mistake in its index.
  claim result
    == (person_id == repair.starter_id
      or any number: Int { @handovers.row((id, number))?.to_id == person_id })

  person_id == repair.starter_id or @handovers.count_by(it => it.receiver, (id, person_id)) > 0
}

pub fn State.count_under_way(self, aircraft_key: Str, advice_id: Str) -> Int {
  // The rules and the code both call this, so only this claim would notice a mistake in its index.
  claim (result > 0) == any id: Text {
    @repairs.row(id) is some(repair)
      and repair.aircraft_key == aircraft_key
      and repair.advice_id == advice_id
      and repair.ending is none
  }

  @repairs.count_by(it => it.under_way, (aircraft_key, advice_id))
}

pub fn State.is_qualified(self, person_id: Str, trade: Trade, today: time.Date) -> Bool {
  // The rules and the code both call this, so only this claim would notice a mistake in it.
  claim result
    == (@qualifications.row((person_id, trade.name)) is some(held)
      and not (held.last_day is some(last_day) and last_day < today))

  @qualifications.get((person_id, trade.name))?.is_valid_on(today) else false
}

pub const database = saved_state.Database<State>.new()

// Users sign in with an email address that they've shown is theirs. Their session is in a cookie.
pub const store_options: saved_state.Options = saved_state.Options {
  members: members.Options {
    token_transport: :cookie,
    names: :confirmed_emails,
    top_role: Role.leader.rank(),  // so that one who leaves can be removed by another
  },

  // Anyone can join, so photos mustn't be able to fill the disk.
  files: attachments.Options {
    max_bytes_per_owner: 1_000_000_000,
    max_files_per_owner: 1_000,
    max_bytes_total: 20_000_000_000,
  },
}

pub State is saved_state.Stored {
  keeps_members = true
  keeps_jobs = true
  keeps_files = true
  staff_role = Role.leader.rank()  // The lowest rank for an export that takes `Staff`.

  // This runs after every change, and nothing is saved if a rule is broken. Each `proved require`
  // has the prover show that no mutation can break that rule. In rules/, `was` is none for a row
  // that's being added, and `now` is none for one that's being removed.
  fn rules(before: State, after: State, edit tx: saved_state.Tx) {
    // A new table won't compile until it's listed here, as a reminder to give it rules.
    State {
      names,
      questions: _,
      advice: _,
      history,
      qualifications,
      register_log,
      aircraft: _,
      repairs: _,
      handovers: _,
      follow_ups: _,
    } = after

    (user_id, is_leader) = (copy tx.user_id, tx.role >= Role.leader.rank())
    today = workshop_time.day_of(tx.now)

    // Signatures are shown by name, so a new name could pass one off as someone else's.
    kept_names = tx.keeps_rule(
      "members name themselves once, and only a leader changes a name",
      names.all_changes(before.names, (id, was, _) => is_leader or (id == user_id and was is none)),
    )
    proved require kept_names

    kept_names_apart = tx.keeps_rule(
      "nobody is given a name that another account has",
      name_rules.not_taken(before, after, user_id, is_leader),
    )
    proved require kept_names_apart

    kept_askers = tx.keeps_rule(
      "nobody asks in someone else's name",
      question_rules.asked_as_oneself(before, after, user_id),
    )
    proved require kept_askers

    kept_questions = tx.keeps_rule(
      "only its asker rewords a question, and only they or a leader close it",
      question_rules.only_asker_rewords(before, after, user_id, is_leader),
    )
    proved require kept_questions

    kept_wording = tx.keeps_rule(
      "a question that has advice stays as it was asked",
      question_rules.fixed_once_answered(before, after),
    )
    proved require kept_wording

    kept_photos = tx.keeps_rule(
      "only its asker adds a photo to a question, and only a leader removes one after advice",
      question_rules.keeps_photos(before, after, user_id, is_leader),
    )
    proved require kept_photos

    kept_closed = tx.keeps_rule(
      "advice is only given on an open question",
      advice_rules.answers_open_question(before, after),
    )
    proved require kept_closed

    kept_places = tx.keeps_rule(
      "advice is never erased, and keeps its author and question",
      advice_rules.keeps_its_place(before, after, user_id),
    )
    proved require kept_places

    kept_edits = tx.keeps_rule(
      "only its author edits advice, which makes a new version",
      advice_rules.only_author_edits(before, after, user_id),
    )
    proved require kept_edits

    kept_withdrawals = tx.keeps_rule(
      "only its author or a leader withdraws advice, in their own name and for good",
      advice_rules.withdrawal_is_final(before, after, user_id, is_leader),
    )
    proved require kept_withdrawals

    kept_withdrawn = tx.keeps_rule(
      "withdrawn advice isn't edited, signed or objected to",
      advice_rules.fixed_once_withdrawn(before, after),
    )
    proved require kept_withdrawn

    kept_not_own =
      tx.keeps_rule("nobody signs their own advice", signature_rules.not_by_author(before, after))
    proved require kept_not_own

    kept_cleared = tx.keeps_rule(
      "any edit clears the signatures",
      signature_rules.cleared_by_edit(before, after),
    )
    proved require kept_cleared

    kept_signers = tx.keeps_rule(
      "people sign as themselves, while qualified",
      signature_rules.by_checker(before, after, user_id, today),
    )
    proved require kept_signers

    kept_trades = tx.keeps_rule(
      "people sign only for a ticked trade that they haven't signed for",
      signature_rules.once_for_ticked_trade(before, after),
    )
    proved require kept_trades

    kept_signatures = tx.keeps_rule(
      "only its signer takes back a signature",
      signature_rules.only_signer_takes_back(before, after, user_id),
    )
    proved require kept_signatures

    kept_objectors = tx.keeps_rule(
      "people object as themselves, while qualified",
      objection_rules.by_checker(before, after, user_id, today),
    )
    proved require kept_objectors

    kept_openings = tx.keeps_rule(
      "an objection begins open, and is to a version of someone else's advice",
      objection_rules.begin_open(before, after),
    )
    proved require kept_openings

    kept_objections = tx.keeps_rule(
      "only its checker closes an objection, or a leader with a reason, and never the author",
      objection_rules.only_ever_closed(before, after, user_id, is_leader),
    )
    proved require kept_objections

    kept_sides = tx.keeps_rule(
      "nobody has a signature beside their own open objection",
      signature_rules.not_beside_own_objection(before, after),
    )
    proved require kept_sides

    kept_room = tx.keeps_rule(
      "a member whose room is used up writes nothing but objections",
      room_rules.writes_only_with_room(before, after, user_id),
    )
    proved require kept_room

    kept_question_size = tx.keeps_rule(
      "a question has only so much advice, in all and from one author",
      room_rules.fits_its_question(before, after),
    )
    proved require kept_question_size

    kept_register = tx.keeps_rule(
      "only a leader records or ends a qualification",
      qualifications.all_changes(before.qualifications, (_, _, _) => is_leader),
    )
    proved require kept_register

    kept_logs = tx.keeps_rule(
      "the history and the register's log only grow",
      history.all_old_rows(before.history, _ => false)
        and register_log.all_old_rows(before.register_log, _ => false),
    )
    proved require kept_logs

    kept_log = tx.keeps_rule(
      "each change to a qualification goes in the register's log",
      register_rules.goes_in_log(before, after),
    )
    proved require kept_log

    kept_log_true = tx.keeps_rule(
      "the register's log says who changed what, and when",
      register_rules.log_is_true(before, after, user_id, tx.now),
    )
    proved require kept_log_true

    kept_history = tx.keeps_rule(
      "each change to advice goes in its history, once",
      history_rules.has_each_change(before, after),
    )
    proved require kept_history

    kept_history_true = tx.keeps_rule(
      "the history says who did what, when, and to which version",
      history_rules.is_true(before, after, user_id, tx.now),
    )
    proved require kept_history_true

    kept_starts = tx.keeps_rule(
      "a repair starts only on advice that's checked at that moment",
      repair_rules.start_on_checked_advice(before, after, today),
    )
    proved require kept_starts

    kept_starts_true = tx.keeps_rule(
      "a repair begins with its repairer, its time, and the advice's words and signatures",
      repair_rules.begin_true(before, after, user_id, tx.now, today),
    )
    proved require kept_starts_true

    kept_records = tx.keeps_rule(
      "nothing in a repair's record is altered or erased",
      repair_rules.only_grow(before, after),
    )
    proved require kept_records

    kept_endings = tx.keeps_rule(
      "only its repairer or a leader ends a repair, in their own name",
      repair_rules.ended_by_repairer(before, after, user_id, is_leader, tx.now),
    )
    proved require kept_endings

    kept_handovers = tx.keeps_rule(
      "only its repairer or a leader hands a repair over, while it's under way",
      handover_rules.by_repairer(before, after, user_id, is_leader),
    )
    proved require kept_handovers

    kept_handovers_true = tx.keeps_rule(
      "a handover says who did it, from whom, to which other person, and when",
      handover_rules.are_true(before, after, user_id, tx.now),
    )
    proved require kept_handovers_true

    kept_unfinished = tx.keeps_rule(
      "a repair in doubt isn't finished",
      repair_rules.not_finished_in_doubt(before, after),
    )
    proved require kept_unfinished

    kept_not_own_repair = tx.keeps_rule(
      "nobody clears their own repair, or one that followed their own advice",
      clearance_rules.not_ones_own(before, after),
    )
    proved require kept_not_own_repair

    kept_clearers = tx.keeps_rule(
      "people clear as themselves, while qualified",
      clearance_rules.by_checker(before, after, user_id, tx.now, today),
    )
    proved require kept_clearers

    kept_doubts = tx.keeps_rule(
      "a clearance is for one trade that remains, and only the last ends the doubt",
      clearance_rules.for_remaining_trade(before, after),
    )
    proved require kept_doubts

    kept_repairs_apart = tx.keeps_rule(
      "an aircraft has one repair under way on the same advice",
      repair_rules.one_under_way(before, after),
    )
    proved require kept_repairs_apart

    kept_advice = tx.keeps_rule(
      "repairs change nothing about advice",
      repair_rules.leave_advice_alone(before, after),
    )
    proved require kept_advice
  }
}
