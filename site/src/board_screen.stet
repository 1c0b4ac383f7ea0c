// The first screen, which lists the questions.
import icons { Icon }
import widgets/relative_time { RelativeTime }
import ../../src/board { Listing }
import ./layout { Shell }

view BoardScreen() at "/" in Shell {
  live listings = await Server.board.list()

  <title>"Questions"</title>
  <header>
    <hgroup>
      <h1>"Repair questions"</h1>
      <p>
        "Advice stays provisional until someone qualified has signed for every trade it touches."
      </p>
    </hgroup>
    <a class="button primary" href="/questions/new"><Icon name={icons.plus}/>"Ask a question"</a>
  </header>
  if @listings.is_empty() {
    <p class="empty">"Nobody has asked anything yet."</p>
  }
  <ul class="list">
    for listing in @listings { <QuestionRow listing={listing}/> }
  </ul>
}

view QuestionRow(listing: Listing) {
  <li>
    <div>
      <a href="/questions/{listing.id}">{listing.title}</a>
      <small>
        "{listing.glider} · {listing.asker} · "
        <RelativeTime at={listing.asked_at} is_past={true}/>
      </small>
    </div>
  </li>
}
