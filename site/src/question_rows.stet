// A list of questions, each with how far it has got.
import icons { Icon }
import widgets/relative_time { RelativeTime }
import ../../src/board { Listing, Progress, TradeMark }
import ./badges { StandingBadge }

pub view QuestionRows(listings: List<Listing>) {
  <ul class="link-rows">
    for listing in listings {
      <li>
        <div class="subject">
          <a href="/questions/{listing.id}">{listing.title}</a>
          <small>
            "{listing.glider} · {listing.asker} · "
            <RelativeTime at={listing.asked_at} is_past={true}/>
            if listing.advice_count > 0 {
              " · "
              <span class="unbroken">{listing.advice_count.with_noun("answer", "answers")}</span>
            }
          </small>
        </div>
        <div class="marks">
          for mark in listing.trades { <TradeChip mark={mark}/> }
          if listing.has_objection { <span class="trade-chip objected">"Objection open"</span> }
          <ProgressBadge progress={listing.progress}/>
        </div>
      </li>
    }
  </ul>
}

view ProgressBadge(progress: Progress) {
  match progress {
    :unanswered => <span class="badge">"No advice yet"</span>
    :provisional => <StandingBadge standing={:uncovered}/>
    :checked => <StandingBadge standing={:checked}/>
  }
}

view TradeChip(mark: TradeMark) {
  <span class="trade-chip" class.covered={mark.is_covered}>
    if mark.is_covered { <Icon name={icons.check}/> }
    {mark.trade.label}
    <span class="sr-only">
      if mark.is_covered { " is covered" } else { " is uncovered" }
    </span>
  </span>
}
