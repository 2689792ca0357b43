import widgets/tooltips
import ./desk
import ./views/board { Board }
import ./views/differences { Differences }

view Page() {
  <div class="shell">
    <header>
      <span class="brand">
        <span class="parking-p" aria-hidden="true">"P"</span>"Signs Against Orders"
      </span>
    </header>
    <main>
      <h1>{desk.street.name}</h1>
      <Board/>
      <Differences/>
    </main>
    <tooltips.Tooltips/>
  </div>
}
