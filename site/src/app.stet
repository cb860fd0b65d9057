import site
import widgets/tooltips
import ./garden { Textures }
import ./workshop { Workshop }

const config = site.Config { base: "./" }

view Page() {
  <div class="page" on.keydown={workshop.hear_shortcut(event)}>
    <Textures/>
    <Workshop/>
    <tooltips.Tooltips/>
  </div>
}
