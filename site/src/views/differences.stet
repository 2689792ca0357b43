// A card for each place where the signs differ from the orders, on which she decides what to do.
import ../desk
import ../forms/stretch_draft { StretchDraft }
import ../rules/comparison { Section }
import ../rules/decisions { Remedy, remedy_for }
import ../rules/mismatches { mismatches_in, minutes_differing }
import ../rules/terms { terms_along }
import ../words
import ./difference_buttons { RemedyButton, ShowButton }
import ./plates { OrderExtract, SignPost }
import ./stretch_form
import ./tolerance_list { ToleranceList }

pub view Differences() {
  <div class="stack">
    if desk.cards.is_empty() { <NoCards/> }
    <div class="card-grid">
      for index, difference in desk.cards key difference.span.from {
        <Card number={index + 1} difference={difference}/>
      }
    </div>
    if not desk.within_tolerance.is_empty() { <ToleranceList key={desk.street.id}/> }
    for span in desk.unsurveyed key span.from {
      <div class="gap">
        <p>
          <b>"{words.span(span)} has not been surveyed."</b>
          " Its signs may or may not match the orders."
        </p>
        <button
          aria-label="Enter the survey for {words.span(span)}"
          on.click={stretch_form.open(StretchDraft.along(desk.street, :signs, span))}
        >
          "Enter the survey"
        </button>
      </div>
    }
  </div>
}

view NoCards() {
  if not desk.within_tolerance.is_empty() {
    <p class="alert">
      "No differences beyond the {words.distance(desk.street.tolerance)} tolerance have been found."
    </p>
  } else if desk.unsurveyed.is_empty() {
    <p class="alert success">"The signs agree with the orders along the whole kerb, all week."</p>
  } else if desk.street.signs.is_empty() {
    <p class="alert">
      "There is nothing to compare yet. Enter the orders, and then the signs that the survey found."
    </p>
  } else {
    <p class="alert">"There are no differences on the kerb that has been surveyed so far."</p>
  }
}

view Card(number: Int, difference: Section) {
  live mismatches = mismatches_in(difference)

  <article class="card difference" aria-label="Difference {number}">
    <header>
      <span class="numeral" class.decided={remedy_for(desk.street, difference) is not none}>
        "{number}"
      </span>
      <h2>{words.span(difference.span)}</h2>
      <span class="muted extent">
        "differs for {words.duration(minutes_differing(difference))} a week"
      </span>
      <ShowButton difference={difference} label="Show difference {number}"/>
    </header>
    <div class="evidence">
      <OrderExtract all={terms_along(desk.street.orders, difference.span)} span={difference.span}/>
      <SignPost all={terms_along(desk.street.signs, difference.span)} span={difference.span}/>
    </div>
    <ul class="mismatches">
      for i, mismatch in @mismatches key i {
        <li>
          <b>{words.spells(mismatch.spells)}</b>
          <span>
            "Order: {words.access(mismatch.ordered)}. Signs: {words.access(mismatch.signed)}."
          </span>
        </li>
      }
    </ul>
    <div class="remedies" role="group" aria-label="What to do about difference {number}">
      for remedy in Remedy.all { <RemedyButton difference={difference} remedy={remedy}/> }
    </div>
  </article>
}
