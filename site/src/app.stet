// Stitch a Street Football: the page's frame.
import icons { Icon }
import widgets/toasts
import widgets/tooltips
import ./bench
import ./inflation { Inflated }
import ./pattern_book { PatternBook }
import ./pump { Pump }
import ./street { Street }
import ./workshop { Workshop }

type Place = at_bench | at_pump(Inflated) | in_street(Inflated)

var place = Place.at_bench

view Page() {
  var is_book_open = false

  <div class="page light">
    <header>
      <h1>"Stitch a Street Football"</h1>
      <button aria-label="New ball" on.click={@is_book_open = true}>
        <Icon name={icons.book_open}/><span class="wide-only">"New ball"</span>
      </button>
    </header>
    match @place {
      :at_bench => <Workshop
        on.pump={if bench.inflated() is some(ball) { @place = :at_pump(ball) }}
      />
      :at_pump(ball) => <Pump
        ball={ball}
        on.roll={@place = :in_street(ball)}
        on.back={@place = :at_bench}
      />
      :in_street(ball) => <Street ball={ball} on.back={@place = :at_bench}/>
    }
    if @is_book_open {
      <PatternBook on.begin={@place = :at_bench} on.close={@is_book_open = false}/>
    }
    <toasts.ToastList/>
    <tooltips.Tooltips/>
  </div>
}
