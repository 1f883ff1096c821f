import widgets/tooltips
import ./studio
import ./views/choices { Choices }
import ./views/preview { Preview }

view Page() {
  <div class="studio">
    <header class="masthead">
      <h1>"Light and Dark"</h1>
      <p class="muted">"Three choices make two themes, with every pairing checked."</p>
    </header>
    <main>
      <Choices/>
      <div class="previews">
        <Preview theme={studio.light}/>
        <Preview theme={studio.dark}/>
      </div>
    </main>
    <tooltips.Tooltips/>
  </div>
}
