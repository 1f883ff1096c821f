import widgets/tooltips
import ./design { Design }
import ./theme { Theme }
import ./views/preview { Preview }

view Page() {
  <div class="studio">
    <header class="masthead">
      <h1>"Light and Dark"</h1>
      <p class="muted">"Three choices make two themes, with every pairing checked."</p>
    </header>
    <main>
      <div class="previews">
        <Preview theme={Theme(Design {}, :light)}/>
        <Preview theme={Theme(Design {}, :dark)}/>
      </div>
    </main>
    <tooltips.Tooltips/>
  </div>
}
