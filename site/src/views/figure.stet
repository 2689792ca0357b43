// A figure in a <dl class="figures">, with an arrow if the decided work would change it.
pub view Figure(label: Str, now: Str, after: Str? = none) {
  <div>
    <dt>{label}</dt>
    <dd>
      {now}
      if after is some(later) and later != now { <span class="after">" → {later}"</span> }
    </dd>
  </div>
}
