// Every change that a leader has made to the register.
import locale
import ../../src/register { LogLine }

const shown_at_first = 6

pub view RegisterLog(lines: List<LogLine>) {
  var shows_all = false
  live count = if @shows_all { lines.size } else { min(lines.size, shown_at_first) }

  if not lines.is_empty() {
    <section>
      <h2>"Changes to the register"</h2>
      <ul class="list register-log">
        for line in lines[..@count] {
          <li>
            <div>
              <span>{describe(line)}</span>
              <small>"{line.leader} · {locale.date_time(line.at)}"</small>
            </div>
          </li>
        }
      </ul>
      if @count < lines.size {
        <div><button on.click={@shows_all = true}>"Show all {lines.size} changes"</button></div>
      }
    </section>
  }
}

fn describe(line: LogLine) -> Text {
  qualification =
    line.qualification else return "{line.person} no longer checks {line.trade.word()}"
  var sentence = "{line.person} may check {line.trade.word()}"
  if qualification.last_day is some(day) { sentence += " to {locale.date(day)}" }
  if not qualification.basis.is_blank() { sentence += " ({qualification.basis})" }
  sentence
}
