// What the server saves, and the rules that every change has to follow. Rows are held in memory,
// and each change is synced to a log on disk before the reply is sent.
import server/members
import server/saved_state
import server/store
import ./records { Question, UserName }
import ./roles { Role }

// Every member may see all of these rows. Email addresses are kept with the accounts, and not here.
pub type State {
  pub names: store.Table<Text, UserName> = store.Table(),      // by user id
  pub questions: store.Table<Text, Question> = store.Table(),  // by id, oldest first
}

pub State is store.Tables

pub const database = saved_state.Database<State>.new()

// Users sign in with an email address that they've shown is theirs. Their session is in a cookie.
pub const store_options: saved_state.Options = saved_state.Options {
  members: members.Options {
    token_transport: :cookie,
    names: :confirmed_emails,
    top_role: Role.leader.rank(),  // so that one who leaves can be removed by another
  },
}

pub State is saved_state.Stored {
  keeps_members = true
  keeps_jobs = true
  staff_role = Role.leader.rank()  // The lowest rank for an export that takes `Staff`.

  // This runs after every change, and nothing is saved if a rule is broken. Each `proved require`
  // has the prover show that no mutation can break that rule.
  fn rules(before: State, after: State, edit tx: saved_state.Tx) {
    State { names, questions } = after
    is_leader = tx.role >= Role.leader.rank()

    only_own_name = names.all_changes(before.names, (member_id, _, _) => member_id == tx.user_id)
    tx.guard_rule("only a leader can set someone else's name", only_own_name or is_leader)

    is_asker = questions.all_new_values(before.questions, it => it.asker_id, id => id == tx.user_id)
    kept_askers = tx.keeps_rule("nobody asks in someone else's name", is_asker)
    proved require kept_askers
  }
}
