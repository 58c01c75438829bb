// Stitch a Street Football: the page's frame.
import icons { Icon }
import widgets/toasts
import widgets/tooltips
import ./pattern_book { PatternBook }
import ./workshop { Workshop }

view Page() {
  var is_book_open = false

  <div class="page light">
    <header>
      <h1>"Stitch a Street Football"</h1>
      <button aria-label="New ball" on.click={@is_book_open = true}>
        <Icon name={icons.book_open}/><span class="wide-only">"New ball"</span>
      </button>
    </header>
    <Workshop/>
    if @is_book_open { <PatternBook on.close={@is_book_open = false}/> }
    <toasts.ToastList/>
    <tooltips.Tooltips/>
  </div>
}
