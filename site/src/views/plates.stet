// Restrictions drawn as she would meet them: on the page of an order, or on a post in the street.
import icons { Icon }
import ../rules/restriction { Restriction }
import ../words

pub view OrderExtract(restrictions: [Restriction]) {
  <figure class="extract">
    <figcaption>"The order says"</figcaption>
    if restrictions.is_empty() { <p><i>"No order covers this kerb."</i></p> }
    for i, rule in restrictions key i {
      <p><b>{words.users(rule.users)}</b><br/>" {words.times(rule.hours)}"</p>
    }
  </figure>
}

pub view SignPost(restrictions: [Restriction]) {
  <figure class="street-scene">
    <figcaption>"The signs say"</figcaption>
    if restrictions.is_empty() {
      <p><i>"There is no sign here."</i></p>
    } else {
      <div class="post">
        for i, rule in restrictions key i { <Plate rule={rule}/> }
      </div>
    }
  </figure>
}

view Plate(rule: Restriction) {
  <p class="plate" class.ban={rule.users.is_empty()}>
    if rule.users.is_empty() {
      <span class="roundel"><Icon name={icons.ban}/></span>
    } else {
      <span class="parking-p" aria-hidden="true">"P"</span>
    }
    <span class="legend"><b>{words.users(rule.users)}</b><br/>" {words.times(rule.hours)}"</span>
  </p>
}
