// Stitch a Street Football: the page's frame.
import widgets/tooltips
import ./workshop { Workshop }

view Page() {
  <div class="page light">
    <header>
      <h1>"Stitch a Street Football"</h1>
    </header>
    <Workshop/>
    <tooltips.Tooltips/>
  </div>
}
