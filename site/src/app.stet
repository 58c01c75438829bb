// Stitch a Street Football: the page's frame.
import icons { Icon }
import notices { Notices }
import router
import site
import widgets/toasts
import widgets/tooltips
import ./bench
import ./help { Help }
import ./inflation { Inflated }
import ./keys
import ./pattern_book { PatternBook }
import ./pump { Pump }
import ./sharing { BrowserCopier, Copier, Share }
import ./shelf_dialog { ShelfDialog }
import ./sound { SoundButton }
import ./street { Street }
import ./tile
import ./work { SavedWork }
import ./workshop { Workshop }

const config = site.Config { wasm: ["site/src/thinking"] }

with Copier = BrowserCopier {}

// A ball takes its work along, since another tab may change the bench while it's away.
type Place = at_bench | at_pump(Inflated, SavedWork) | in_street(Inflated, SavedWork)
type Popup = share | pattern_book | shelf | help

var place = Place.at_bench
var popup: Popup? = none

// On a phone, the button that led here may have been far down the page.
task show_top {
  restart on @place

  Window.scroll_into_view("top")
}

task open_link {
  restart on router.fragment()

  if sharing.receive() {
    go_to_bench()
    Window.scroll_into_view("top")
  }
}

fn go_to_bench() {
  @place = :at_bench
  @popup = none
}

fn go_to_pump() {
  if bench.inflated() is some(ball) { @place = :at_pump(ball, bench.current.saved()) }
}

view Page() {
  <div class="page light" on.keydown={if @place is :at_bench { keys.press(event) }}>
    <header id="top">
      <hgroup>
        <h1>"Stitch a Street Football"</h1>
        <p>"The children have leather scraps, and no ball."</p>
      </hgroup>
      if @place is :at_bench {
        <PopupButton opens={:share} icon={icons.share_2} label="Share"/>
      }
      <PopupButton opens={:pattern_book} icon={icons.book_open} label="New ball"/>
      <PopupButton opens={:shelf} icon={icons.trophy} label="Shelf"/>
      <PopupButton opens={:help} icon={icons.circle_question_mark} label="Help"/>
      <SoundButton/>
    </header>

    // At the foot of the window, where they'd otherwise go, they would cover the main button.
    <div><Notices class="notices"/><Notices status class="notices"/></div>
    match @place {
      :at_bench => <Workshop on.pump={go_to_pump()}/>
      :at_pump(ball, work) => <Pump
        ball={ball}
        work={work}
        on.roll={@place = :in_street(ball, work)}
        on.back={go_to_bench()}
      />
      :in_street(ball, work) => <Street ball={ball} work={work} on.back={go_to_bench()}/>
    }
    if @popup == :share { <Share on.close={@popup = none}/> }
    if @popup == :pattern_book {
      <PatternBook on.begin={go_to_bench()} on.close={@popup = none}/>
    }
    if @popup == :shelf {
      <ShelfDialog on.pick={go_to_bench()} on.close={@popup = none}/>
    }
    if @popup == :help { <Help on.close={@popup = none}/> }
    <tile.Cover/>
    <toasts.ToastList/>
    <tooltips.Tooltips/>
  </div>
}

view PopupButton(opens: Popup, icon: icons.Drawing, label: Str) {
  <button aria-label={label} on.click={@popup = opens}>
    <Icon name={icon}/><span class="wide-only">{label}</span>
  </button>
}
