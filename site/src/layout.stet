// What the screens share.
import avatar { Avatar }
import drafts
import icons { Icon }
import notices
import router
import widgets/dialog
import widgets/toasts
import ../../src/account
import ../../src/desk
import ./sign_in { SignInAgain }

// A query that has had a result keeps it when it next fails, and only this tells of that.
pub live is_out_of_date = notices.all.any(it => it.kind is :out_of_date | :saved_but_out_of_date)

// Goes around every screen.
pub view Layout(children: view()) {
  <title>"Second Signature"</title>
  if Server.session_ended { <SignInAgain/> }

  // An invisible screen keeps its typing and its scroll position.
  <div class.signed-out={Server.session_ended}>children()</div>

  // The last title wins, and the screen's may be private.
  if Server.session_ended { <title>"Sign in again"</title> }
}

// Goes around the screens that need no account.
pub view Lobby(children: view()) in Layout { <main class="flow narrow">children()</main> }

// Goes around the members' screens.
pub view Shell(children: view()) in Layout {
  live me = await Server.account.me()

  // This isn't awaited, so that every screen opens without it.
  live job_count = Server.desk.job_count()
  live known_count = if @is_out_of_date { none } else { @job_count }

  task live { await Server.follow_changes() }

  <div class="shell">
    <header>
      <a class="brand" href="/"><Icon name={icons.signature}/>"Second Signature"</a>
      <nav>
        <NavLink href="/" section="questions" label="Questions">
          <Icon name={icons.messages_square}/>
        </NavLink>
        <NavLink href="/desk" section="desk" label="For you" count={@known_count}>
          <Icon name={icons.inbox}/>
        </NavLink>
        <NavLink href="/aircraft" section="aircraft" label="Aircraft">
          <Icon name={icons.plane}/>
        </NavLink>
        <NavLink href="/checkers" section="checkers" label="Checkers">
          <Icon name={icons.stamp}/>
        </NavLink>
        if @me.is_leader {
          <NavLink href="/people" section="people" label="People">
            <Icon name={icons.users}/>
          </NavLink>
        }
      </nav>
      <a class="row account-link" href="/account" aria-label="Your account">
        <Avatar name={@me.name}/>
        <span class="wide-only">{@me.name}</span>
      </a>
    </header>
    <main class="flow">
      children()
      <drafts.UnsavedDrafts/>
    </main>
  </div>
  <dialog.ConfirmDialog/>
  <toasts.ToastList/>
}

// `section` is how its screens' addresses begin, and `children` is its icon. `count` is none while
// it's unknown.
view NavLink(href: Href, section: Str, label: Str, count: Int? = 0, children: view()) {
  live is_current = (router.segments().first() else "questions") == section

  <a href={href} aria-current={if @is_current { "page" }}>
    children()
    <span>
      {label}
      match count {
        none => <span
          class="count unknown"
          role="img"
          aria-label="count unknown"
          title="The count is unknown."
        >
          "?"
        </span>
        some(known) => if known > 0 { <span class="count">"{known}"</span> }
      }
    </span>
  </a>
}

// An input and its label. If what's typed is refused, Stet puts the reason after the label, inside
// the div.
pub view Field(label: Str, ...input) {<div><label>{label} <input .../></label></div>}

// The same as a Field, with room for several lines.
pub view LongField(label: Str, ...textarea) {
  <div><label>{label} <textarea ...></textarea></label></div>
}

// Goes under a list that shows only some of its `count` things.
pub view ShowMore(shown: Int, count: Int, things: Str, on.more) {
  if shown < count {
    <div class="row">
      <p class="muted">"These are {shown} of {count.with_commas()} {things}."</p>
      <button class="small no-print" on.click={on.more()}>"Show more {things}"</button>
    </div>
  }
}
