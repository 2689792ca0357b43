// Restrictions drawn as she would meet them: on the page of an order, or on a post in the street.
import icons { Icon }
import ../rules/kerb { Span }
import ../rules/terms { Term }
import ../words

pub view OrderExtract(all: [Term], span: Span) {
  <figure class="extract">
    <figcaption>"The order says"</figcaption>
    if all.is_empty() { <p><i>"No order covers this kerb."</i></p> }
    for i, term in all key i {
      <p><Legend term={term} span={span}/></p>
    }
  </figure>
}

pub view SignPost(all: [Term], span: Span) {
  <figure class="street-scene">
    <figcaption>"The signs say"</figcaption>
    if all.is_empty() {
      <p><i>"There is no sign here."</i></p>
    } else {
      <div class="post">
        for i, term in all key i { <Plate term={term} span={span}/> }
      </div>
    }
  </figure>
}

view Plate(term: Term, span: Span) {
  is_ban = term.restriction.users.is_empty()

  <p class="plate" class.ban={is_ban}>
    if is_ban {
      <span class="roundel"><Icon name={icons.ban}/></span>
    } else {
      <span class="parking-p" aria-hidden="true">"P"</span>
    }
    <span class="legend"><Legend term={term} span={span}/></span>
  </p>
}

view Legend(term: Term, span: Span) {
  <b>{words.users(term.restriction.users)}</b>
  <br/>
  " {words.times(term.restriction.hours)}{words.extent(term.span, span)}"
}
