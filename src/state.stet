// What the server saves, and the rules that every change has to follow. Rows are held in memory,
// and each change is synced to a log on disk before the reply is sent.
import time
import server/attachments
import server/members
import server/saved_state
import server/store
import ../share/trades { Trade }
import ./advice_rules
import ./records { Advice, Event, Qualification, Question, RegisterEntry, UserName }
import ./roles { Role }
import ./workshop_time

// Every member may see all of these rows. Email addresses are kept with the accounts, and not here.
pub type State {
  pub names: store.Table<Text, UserName> = store.Table(),  // by user id
  pub questions: store.Table<Text, Question> = store.Table(),  // by id, oldest first
  pub advice: store.Table<Text, Advice, store.InMemory, AdviceIndexes> = store.Table(),  // by id
  pub history: store.Table<(Text, Text), Event> = store.Table(),  // by advice id, oldest first

  // By user id and trade name.
  pub qualifications: store.Table<(Text, Text), Qualification> = store.Table(),
  pub register_log: store.Table<Text, RegisterEntry> = store.Table(),  // by id, oldest first
}

pub State is store.Tables

pub data AdviceIndexes { question: store.Index<Text> }

pub AdviceIndexes is store.Indexes<Text, Advice> {
  fn add_keys(edit self, _id: Text, advice: Advice) { @question.add(advice.question_id) }
}

// Gives a question's advice with its ids, oldest first.
pub fn State.advice_on(self, question_id: Str) -> List<(Text, Advice)> {
  @advice.all_with_key(it => it.question, question_id).to_list()
}

pub fn State.has_advice(self, question_id: Str) -> Bool {
  @advice.count_by(it => it.question, question_id) > 0
}

pub fn State.is_qualified(self, person_id: Str, trade: Trade, today: time.Date) -> Bool {
  // The rules and the code both call this, so only this claim would notice a mistake in it.
  claim result
    == (@qualifications.row((person_id, trade.name)) is some(held)
      and not (held.last_day is some(last_day) and last_day < today))

  @qualifications.get((person_id, trade.name))?.is_valid_on(today) else false
}

pub const database = saved_state.Database<State>.new()

// Users sign in with an email address that they've shown is theirs. Their session is in a cookie.
pub const store_options: saved_state.Options = saved_state.Options {
  members: members.Options {
    token_transport: :cookie,
    names: :confirmed_emails,
    top_role: Role.leader.rank(),  // so that one who leaves can be removed by another
  },

  // Anyone can join, so photos mustn't be able to fill the disk.
  files: attachments.Options {
    max_bytes_per_owner: 1_000_000_000,
    max_files_per_owner: 1_000,
    max_bytes_total: 20_000_000_000,
  },
}

pub State is saved_state.Stored {
  keeps_members = true
  keeps_jobs = true
  keeps_files = true
  staff_role = Role.leader.rank()  // The lowest rank for an export that takes `Staff`.

  // This runs after every change, and nothing is saved if a rule is broken. Each `proved require`
  // has the prover show that no mutation can break that rule.
  fn rules(before: State, after: State, edit tx: saved_state.Tx) {
    State { names, questions, advice, history, qualifications, register_log } = after
    is_leader = tx.role >= Role.leader.rank()
    today = workshop_time.day_of(tx.now)

    only_own_name = names.all_changes(before.names, (member_id, _, _) => member_id == tx.user_id)
    tx.guard_rule("only a leader can set someone else's name", only_own_name or is_leader)

    is_asker = questions.all_new_values(before.questions, it => it.asker_id, id => id == tx.user_id)
    kept_askers = tx.keeps_rule("nobody asks in someone else's name", is_asker)
    proved require kept_askers

    by_asker = questions.all_changes(before.questions, (_, was, now) => {
      earlier = was else return true
      is_reworded = now is some(later) and later.problem != earlier.problem
      earlier.asker_id == tx.user_id or (is_leader and not is_reworded)
    })

    kept_questions = tx.keeps_rule(
      "only its asker rewords a question, and only they or a leader close it",
      by_asker,
    )
    proved require kept_questions

    stays_as_asked = questions.all_changes(before.questions, (id, was, now) => {
      was is none or was?.problem == now?.problem or not after.has_advice(id)
    })

    kept_wording = tx.keeps_rule("a question that has advice stays as it was asked", stays_as_asked)
    proved require kept_wording

    in_place = advice.all_changes(
      before.advice,
      (_, was, now) => advice_rules.keeps_its_place(was, now, tx.user_id),
    )
    kept_places =
      tx.keeps_rule("advice is never erased, and keeps its author and question", in_place)
    proved require kept_places

    by_author = advice.all_changes(
      before.advice,
      (_, was, now) => advice_rules.only_author_edits(was, now, tx.user_id),
    )
    kept_edits = tx.keeps_rule("only its author edits advice, which makes a new version", by_author)
    proved require kept_edits

    not_own = advice.all_changes(before.advice, (_, was, now) => {
      advice_rules.author_does_not_sign(was, now)
    })

    kept_not_own = tx.keeps_rule("nobody signs their own advice", not_own)
    proved require kept_not_own

    is_cleared = advice.all_changes(before.advice, (_, was, now) => {
      advice_rules.edit_clears_signatures(was, now)
    })

    kept_cleared = tx.keeps_rule("any edit clears the signatures", is_cleared)
    proved require kept_cleared

    by_checker = advice.all_changes(before.advice, (_, was, now) => {
      advice_rules.signers_are_qualified(before, was, now, tx.user_id, today)
    })

    kept_signers = tx.keeps_rule("people sign as themselves, while qualified", by_checker)
    proved require kept_signers

    by_signer = advice.all_changes(before.advice, (_, was, now) => {
      advice_rules.only_signer_takes_back(was, now, tx.user_id)
    })

    kept_signatures = tx.keeps_rule("only its signer takes back a signature", by_signer)
    proved require kept_signatures

    by_objector = advice.all_changes(before.advice, (_, was, now) => {
      advice_rules.objectors_are_qualified(before, was, now, tx.user_id, today)
    })

    kept_objectors = tx.keeps_rule("people object as themselves, while qualified", by_objector)
    proved require kept_objectors

    only_closed = advice.all_changes(before.advice, (_, was, now) => {
      advice_rules.objections_stay(was, now, tx.user_id, is_leader)
    })

    kept_objections = tx.keeps_rule(
      "an objection is only ever closed, by its checker or a leader, and never by the author",
      only_closed,
    )
    proved require kept_objections

    by_leader = qualifications.all_changes(before.qualifications, (_, _, _) => is_leader)
    kept_register = tx.keeps_rule("only a leader records or ends a qualification", by_leader)
    proved require kept_register

    is_recorded = advice.all_changes(before.advice, (id, _, _) => {
      history.count_under(id) > before.history.count_under(id)
    })

    kept_history = tx.keeps_rule("each change to advice goes in its history", is_recorded)
    proved require kept_history

    only_grow = history.all_old_rows(before.history, _ => false)
      and register_log.all_old_rows(before.register_log, _ => false)
    kept_logs = tx.keeps_rule("the history and the register's log only grow", only_grow)
    proved require kept_logs
  }
}
