// What's waiting for this member, and how their own questions are doing.
import widgets/relative_time { RelativeTime }
import ../../share/lists { rows_at_a_time }
import ../../src/desk { Job }
import ../../src/duties { Duty }
import ./layout { Shell, ShowMore }
import ./question_rows { QuestionRows }
import ./repair_rows { RepairRows }

table heading(duty: Duty) -> Str {
  :sign    => "Waiting for your signature"
  :recheck => "Edited since you objected"
  :compare => "New or edited since you objected to its author's other advice"
  :mend    => "Objections to your advice"
  :recruit => "Nobody is qualified to sign these"
  :settle  => "Objections whose checker is no longer qualified"
}

fn job_limits(more: [Duty]) -> Map<Duty, Size> {
  Map.of(Duty.all, duty => (duty, Size(rows_at_a_time * (1 + more.count(it => it == duty)))))
}

// `limit` is for the repairs, and `more` has a duty once for each time that they've asked for more
// of it.
view DeskScreen(
  edit limit: Size = rows_at_a_time,
  edit more: List<Duty> = [],
  edit question_limit: Size = rows_at_a_time,
) at "/desk" in Shell {
  live mine = await Server.desk.get(@limit, job_limits(@more), @question_limit)

  <title>"For you"</title>
  <h1>"For you"</h1>
  if @mine.repairs.count > 0 {
    <div class="group stack repairs-in-doubt">
      <h2>"Repairs in doubt"</h2>
      <RepairRows lines={@mine.repairs} on.more={@limit += rows_at_a_time}/>
    </div>
  } else if @mine.jobs.is_empty() {
    <p class="empty">"Nothing is waiting for you."</p>
  }
  for duty in Duty.all {
    jobs = @mine.jobs.filter(job => job.duty == duty)
    if not jobs.is_empty() {
      <div class="group stack duty-{duty.name}">
        <h2>{heading(duty)}</h2>
        <ul class="link-rows">
          for job in jobs key job.advice_id { <JobRow job={job}/> }
        </ul>
        <ShowMore
          shown={jobs.size}
          count={@mine.job_counts.get(duty) else 0}
          things="answers"
          on.more={@more.push(duty)}
        />
      </div>
    }
  }
  if @mine.question_count > 0 {
    <div class="group stack my-questions">
      <h2>"Your open questions"</h2>
      <QuestionRows listings={@mine.questions}/>
      <ShowMore
        shown={@mine.questions.size}
        count={@mine.question_count}
        things="questions"
        on.more={@question_limit += rows_at_a_time}
      />
    </div>
  }
}

view JobRow(job: Job) {
  <li>
    <div class="subject">
      <a href="/questions/{job.question_id}#advice-{job.advice_id}">{job.title}</a>
      <small>"{job.author}'s advice · " <RelativeTime at={job.given_at} is_past={true}/></small>
      for i, objection in job.stranded key i {
        <small class="stranded">
          "{objection.objector} objected, and isn't qualified to check {objection.trade.word()} today."
        </small>
      }
      if job.stranded.size < job.stranded_count {
        <small class="stranded">
          "These are {job.stranded.size} of {job.stranded_count.with_commas()} such objections."
        </small>
      }
    </div>
    <div class="marks">
      for trade in job.trades { <span class="trade-chip">{trade.label}</span> }
    </div>
  </li>
}
