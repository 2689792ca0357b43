import browser
import icons { Icon }
import extra/data_table
import ../desk
import ../jobs { Job, Team, jobs_for, to_csv, tolerance_note, undecided_note }
import ../rules/standing { standing_with }
import ../words
import ./lines { Lines }

pub view WorkLists() {
  live all = jobs_for(desk.street)
  live found = standing_with(desk.street, desk.findings)

  <div class="stack">
    <div class="panel-heading screen-only">
      <p>"Marking a job done updates the survey or the orders, and settles its difference."</p>
      <button
        on.click={Files.download(File([to_csv(desk.street)], "{desk.street.name} work lists.csv"))}
      >
        <Icon name={icons.download}/>"Download CSV"
      </button>
      <button on.click={Window.print()}><Icon name={icons.printer}/>"Print"</button>
    </div>
    if tolerance_note(@found, desk.street.tolerance) is some(note) { <p class="alert">{note}</p> }
    if undecided_note(@found) is some(note) {
      <p class="alert warning">{note}</p>
    }
    for team in Team.all {
      <WorkList team={team} list={@all.filter(job => job.team == team)}/>
    }
  </div>
}

const columns = [
  data_table.column("span.from", "Kerb", width: 140),
  data_table.column("work", "Work", width: 160),
  data_table.column("now", "Now", sortable: false, cell_class: "wrap"),
  data_table.column("wanted", "Should be", sortable: false, cell_class: "wrap"),
  data_table.actions_column("Actions", width: 130),
]

view WorkList(team: Team, list: List<Job>) {
  live table = data_table.table(list, job => "{job.span.from}", columns, is_paged: false)

  <section class="card stack {team.name}">
    <h2>{team.label}</h2>
    if list.is_empty() {
      <p class="muted">{team.when_idle}</p>
    } else {
      <data_table.Table table={@table} label={team.label}>
        view cell(job, field) {
          match field {
            "span.from" => "{words.span(job.span)}"
            "now" => <Lines text={job.now}/>
            "wanted" => <Lines text={job.wanted}/>
            "actions" => if team != :surveyors { <DoneButton job={job}/> }
            else => "{@table.cell_text(job, field)}"
          }
        }
      </data_table.Table>
    }
  </section>
}

view DoneButton(job: Job) {
  <button
    class="small screen-only"
    aria-label="Mark done: {words.span(job.span)}"
    on.click={desk.finish_work(job.span)}
  >
    <Icon name={icons.check}/>"Mark done"
  </button>
}
