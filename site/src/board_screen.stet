// The first screen, which lists the questions.
import icons { Icon }
import widgets/tabs
import ../../share/trades { Trade }
import ../../src/board { Shelf }
import ./layout { Shell }
import ./question_rows { QuestionRows }

const page_size = 25

table shelf_label(shelf: Shelf) -> Str {
  :open        => "All open"
  :unanswered  => "No advice"
  :provisional => "Provisional"
  :checked     => "Checked"
  :closed      => "Closed"
}

view BoardScreen(
  edit shelf: Shelf = :open,
  edit search: Text = "",
  edit trade: Trade? = none,
  edit limit: Size = page_size,
) at "/" in Shell {
  live found = await Server.board.list(@shelf, @search, @trade, @limit)
  live is_new_board =
    @search.is_blank() and @trade is none and @found.tallies.all(it => it.count == 0)

  <title>"Questions"</title>
  <header>
    <hgroup>
      <h1>"Repair questions"</h1>
      <p>
        "Advice stays provisional until someone qualified has signed for every trade it touches."
      </p>
    </hgroup>
    <a class="button primary" href="/questions/new"><Icon name={icons.plus}/>"Ask a question"</a>
  </header>
  <search class="filters">
    <input
      type="search"
      aria-label="Search"
      placeholder="Search gliders, damage and advice"
      value={edit @search}
    />
    <select aria-label="Trade" value={edit @trade}>
      <option value="">"Any trade"</option>
      for choice in Trade.all { <option value={choice}>{choice.label}</option> }
    </select>
  </search>
  <tabs.Tabs
    id="shelves"
    aria-label="Questions to show"
    items={Shelf.all}
    selected={@shelf}
    on.select={@shelf = value}
  >
    view label(tab) {
      "{shelf_label(tab)} "
      <span class="tally">"{@found.tallies.first_where(it => it.shelf == tab)?.count else 0}"</span>
    }
  </tabs.Tabs>
  <tabs.Panel id="shelves" class="stack">
    if @is_new_board {
      <p class="empty">"Nobody has asked anything yet."</p>
    } else if @found.listings.is_empty() {
      <p class="empty">"No questions match here. Try another tab, or fewer words."</p>
    } else {
      <QuestionRows listings={@found.listings}/>
    }
    if @found.has_more {
      <div><button on.click={@limit += page_size}>"Show older questions"</button></div>
    }
  </tabs.Panel>
}
