// The dialog in which a stretch of the orders or the survey is entered.
import widgets/dialog
import ../desk
import ../forms/overlap { cuts_by, warning_for }
import ../forms/stretch_draft { Kind, StretchDraft }
import ../rules/hours { Day }
import ../rules/restriction { Group }
import ../words
import ./clock_field { to_clock, to_time }

var opened: StretchDraft? = none

pub fn open(take draft: StretchDraft) { @opened = draft }

pub view StretchDialog() {
  if @opened is some(draft) {
    // A stray click outside mustn't lose a half-filled form, so this is an AlertDialog.
    <dialog.AlertDialog aria-label={title(draft)} on.close={@opened = none}>
      <StretchForm first={draft} on.close={@opened = none}/>
    </dialog.AlertDialog>
  }
}

fn title(draft: StretchDraft) -> Text {
  "{if draft.original is none { "New" } else { "Edit" }} {draft.source.noun}"
}

view StretchForm(first: StretchDraft, on.close) {
  var draft = first
  var mistake = ""

  fn submit() {
    entered = @draft.apply_to(desk.street) catch found {
      @mistake = found.message
      return
    }

    if desk.save(entered) { on.close() }
  }

  <form novalidate on.submit={submit()} on.input={@mistake = ""}>
    <h2>{title(@draft)}</h2>
    <div class="field-row">
      <label>
        "From (m)"
        <input inputmode="decimal" autofocus={first.from.is_empty()} value={edit @draft.from}/>
      </label>
      <label>
        "To (m)"
        <input inputmode="decimal" autofocus={not first.from.is_empty()} value={edit @draft.to}/>
      </label>
    </div>
    <WhoFields draft={edit @draft}/>
    if @draft.kind != :no_sign { <WhenFields draft={edit @draft}/> }
    <OverlapChoice draft={edit @draft}/>
    if not @mistake.is_empty() { <p class="alert danger" role="alert">{@mistake}</p> }
    <footer>
      <button type="button" on.click={on.close()}>"Cancel"</button>
      <button class="primary">"Save"</button>
    </footer>
  </form>
}

view WhoFields(edit draft: StretchDraft) {
  <label>
    "What is here"
    <select value={edit @draft.kind}>
      for kind in Kind.all {
        if kind != :no_sign or @draft.source is :signs {
          <option value={kind.name}>{kind.label}</option>
        }
      }
    </select>
  </label>
  if @draft.kind is :bay {
    <fieldset>
      <legend>"Who may park"</legend>
      <div class="ticks">
        for group in Group.all {
          <Tick label={group.label} item={group} all={Group.all} ticked={edit @draft.users}/>
        }
      </div>
    </fieldset>
  }
}

view WhenFields(edit draft: StretchDraft) {
  var start = @draft.start.map(clock => to_time(clock))
  var end = @draft.end.map(clock => to_time(clock))

  <fieldset>
    <legend>"Days"</legend>
    <div class="ticks">
      for day in Day.all {
        <Tick label={day.short} item={day} all={Day.all} ticked={edit @draft.days}/>
      }
    </div>
  </fieldset>
  <div class="field-row">
    <label>
      "Starts"
      <input
        type="time"
        disabled={@draft.is_all_day}
        value={edit @start}
        on.input={@draft.start = @start.map(it => to_clock(it))}
      />
    </label>
    <label>
      "Ends"
      <input
        type="time"
        disabled={@draft.is_all_day}
        value={edit @end}
        on.input={@draft.end = @end.map(it => to_clock(it))}
      />
    </label>
    <label class="all-day">
      <input type="checkbox" checked={edit @draft.is_all_day}/>"All day"
    </label>
  </div>
  if not @draft.days.is_empty() and @draft.hours() is some(hours) {
    <p class="muted reads-as">
      "Reads as: {words.times(hours)}."
      if hours.is_overnight() {
        " These hours start on each day you ticked, and carry into the next."
      }
    </p>
  }
}

// A checkbox for one item of a list, which stays in the order of `all`.
view Tick<T: Equal + Copy + Owned>(label: Str, item: T, all: [T], edit ticked: List<T>) {
  <label class="tick">
    <input
      type="checkbox"
      checked={@ticked.has(item)}
      on.change={@ticked =
        all.filter(other => if other == item { checked } else { @ticked.has(other) })}
    />
    {label}
  </label>
}

view OverlapChoice(edit draft: StretchDraft) {
  live cuts = cuts_by(@draft, desk.street)

  if warning_for(@draft, desk.street) is some(warning) {
    <div class="overlap">
      <p>{warning}</p>
      <b id="cuts">"Replace would cut {@cuts.size.with_noun("restriction", "restrictions")}:"</b>
      <ul aria-labelledby="cuts" tabindex="0">
        for i, cut in @cuts key i { <li>{words.what_replace_cuts(cut)}</li> }
      </ul>
      <label><input type="checkbox" checked={edit @draft.replaces}/>"Replace what is there"</label>
    </div>
  }
}
